// Which facts disprove which. `facts` is always in the story's order.
part proofs/disproofs

import unicode
import ./index { Index }
import ./story { Fact, Topic }

// A tick counts wherever it points, though the server only saves one on an earlier fact.
pub spec fn is_disproved(facts: [Fact], id: Text) -> Bool {
  is_ticked(facts, id) or is_overturned(facts, id)
}

spec fn is_ticked(facts: [Fact], id: Text) -> Bool {
  any fact in facts { fact.disproves.has(id) }
}

// A fact overturns each earlier one that it ticks or replaces, and all earlier repeats of those.
pub spec fn is_overturned(facts: [Fact], id: Text) -> Bool {
  any later in 0..facts.size {
    any earlier in 0..later {
      facts[earlier].id == id and overturns(facts, later, facts[earlier])
    }
  }
}

// Whether the fact at this position ticks or replaces the belief, or a repeat of it.
spec fn overturns(facts: [Fact], at: Int, belief: Fact) -> Bool {
  facts.get(at) is some(twist) and any i in 0..at {
    (twist.disproves.has(facts[i].id) or show_two_faces(facts[i], twist))
      and say_the_same(facts[i], belief)
  }
}

// A mask has one face, so the later of two such unmaskings replaces the earlier.
pub spec fn show_two_faces(one: Fact, other: Fact) -> Bool {
  one.about.id == other.about.id
    and one.really is some(face)
    and other.really is some(other_face)
    and face.id != other_face.id
}

spec fn say_the_same(one: Fact, other: Fact) -> Bool {
  join_the_same_two(one, other) or are_plain_copies(one, other)
}

spec fn are_plain_copies(one: Fact, other: Fact) -> Bool {
  one.really is none
    and other.really is none
    and one.about.id == other.about.id
    and have_one_wording(one.text, other.text)
}

// A proof can't tell that `name_key` always returns, and this has a value even if it doesn't.
pub spec fn have_one_wording(one: Text, other: Text) -> Bool {
  opaque

  unicode.name_key(one) returns _
    and unicode.name_key(other) returns _
    and unicode.name_key(one) == unicode.name_key(other)
}

spec fn join_the_same_two(one: Fact, other: Fact) -> Bool {
  one.really is some(face)
    and other.really is some(other_face)
    and ((one.about.id == other.about.id and face.id == other_face.id)
      or (one.about.id == other_face.id and face.id == other.about.id))
}

// For each disproved belief's id, the positions of the facts that disprove it, in order.
pub type Corrections = Map<Text, List<Int>>

// A correction counts even if it's disproved in its turn, so that no belief ever comes back.
pub fn corrections(facts: [Fact]) -> Corrections {
  claim every id: Text { result.has(id) == is_disproved(facts, id) }

  suspects = Suspects(facts)
  var found = Corrections()
  for at, fact in facts {
    invariant every id: Text {
      found.has(id) == any i in 0..at { disproves(facts, i, id) }
    }

    spec before = found
    for done, ticked_id in fact.disproves {
      invariant every id: Text {
        found.has(id) == (before.has(id) or fact.disproves[..done].has(id))
      }

      note(edit found, ticked_id, at)
    }

    spec ticked = found
    fallen = suspects.overturned_by(facts, at)
    for done, earlier in fallen {
      invariant every id: Text {
        found.has(id) == (ticked.has(id) or any i in fallen[..done] { facts[i].id == id })
      }

      note(edit found, facts[earlier].id, at)
    }

    prove every id: Text {
      found.has(id) == (before.has(id) or disproves(facts, at, id))
    }
  }

  found
}

fn note(edit found: Corrections, id: Str, at: Int) {
  edit positions = found.get_or_insert(id, [])
  if positions.last() != at { positions.push(at) }
}

// The positions of the facts that may be disproved, so that no fact has to look through them all.
data Suspects {
  by_id: Index<Text>,
  by_mask: Index<Text>,
  by_topic: Index<Int>,
  topic_numbers: List<Int?>,
}

fn Suspects.new(facts: [Fact]) -> Suspects {
  claim result.hold(facts)

  ticked = Set.of(facts.flat_map(it => it.disproves))
  prove every id: Text { ticked.has(id) == is_ticked(facts, id) }
  topic_numbers = number_doubted_topics(facts, ticked)
  Suspects {
    by_id: Index(facts, it => if ticked.has(it.id) { some(it.id) } else { none }),
    by_mask: Index(facts, it => if it.really is none { none } else { some(it.about.id) }),
    by_topic: Index(topic_numbers, it => it),
    topic_numbers,
  }
}

// Wording is slow to compare, so that's only done for characters with a belief that's ticked.
fn number_doubted_topics(facts: [Fact], ticked: Set<Text>) -> List<Int?> {
  proved require every id: Text { ticked.has(id) == is_ticked(facts, id) }

  claim are_numbered_by_topic(facts, result)

  doubted = Set.of(facts.filter(it => ticked.has(it.id)).map(it => it.about.id))
  numbered(facts.map(it => {
    if it.really is none and not doubted.has(it.about.id) { none } else { some(it.topic()) }
  }))
}

// A number is quicker to compare than the topic that it stands for.
pub fn numbered(topics: [Topic?]) -> List<Int?> {
  distinct = Set.of(topics.filter_map(it => it))
  topics.map(it => Int(try distinct.position(try it)))
}

// The positions of the facts that the one at `at` ticks or replaces, and of their repeats.
fn Suspects.overturned_by(self, facts: [Fact], at: Int) -> List<Int> {
  proved require @hold(facts) and 0 <= at < facts.size

  claim every i: Int {
    result.has(i) == (0 <= i < at and overturns(facts, at, facts[i]))
  }

  fact = facts[at]
  if fact.disproves.is_empty() and fact.really is none { return [] }
  twist = fact.twist()
  ticked = @by_id.look_up(fact.disproves)
  same_mask = if fact.really is none { [] } else { @by_mask.look_up([fact.about.id]) }
  corrected = (ticked + same_mask).filter(i => i < at and twist.corrects(facts[i]))
  topics = Set.of(corrected.filter_map(i => @topic_numbers[i])).keys()
  repeats = @by_topic.look_up(topics)

  // To share a number with a corrected fact is to say the same.
  prove every i in 0..at { corrected.has(i) == twist.corrects(facts[i]) }
  prove every i in corrected {
    if @topic_numbers[i] is some(number) { topics.has(number) }
  }

  prove every number in topics {
    any i in corrected { @topic_numbers[i] == some(number) }
  }

  prove every j in 0..at {
    repeats.has(j) == (@topic_numbers[j] is some(number) and topics.has(number))
  }

  prove every j in 0..at {
    if repeats.has(j) { overturns(facts, at, facts[j]) }
  }

  prove every j in 0..at {
    if overturns(facts, at, facts[j]) { repeats.has(j) }
  }

  repeats.filter(i => i < at)
}
