// Which facts disprove which. `facts` is always in the story's order.
import ./story { Fact }

pub spec fn is_disproved(facts: [Fact], id: Text) -> Bool {
  is_replaced(facts, id)
    or falls_as_repeat(facts, id)
    or any fact in facts { fact.disproves.has(id) }
}

// A mask has one face, so an unmasking is replaced by a later one that shows someone else.
pub spec fn is_replaced(facts: [Fact], id: Text) -> Bool {
  any later in 0..facts.size {
    any earlier in 0..later {
      facts[earlier].id == id and show_two_faces(facts[earlier], facts[later])
    }
  }
}

// A fact that ticks or replaces an unmasking disproves each earlier one of the same two names.
pub spec fn falls_as_repeat(facts: [Fact], id: Text) -> Bool {
  any later in 0..facts.size {
    any repeat in 0..later { facts[repeat].id == id and parts(facts, later, facts[repeat]) }
  }
}

// Whether the fact at this position ticks or replaces any unmasking of the repeat's two names.
spec fn parts(facts: [Fact], at: Int, repeat: Fact) -> Bool {
  facts.get(at) is some(twist) and any i in 0..at {
    (twist.disproves.has(facts[i].id) or show_two_faces(facts[i], twist))
      and join_the_same_two(facts[i], repeat)
  }
}

// Whether these unmask the same character as two different people.
pub spec fn show_two_faces(one: Fact, other: Fact) -> Bool {
  one.about.id == other.about.id
    and one.really is some(face)
    and other.really is some(other_face)
    and face.id != other_face.id
}

spec fn join_the_same_two(one: Fact, other: Fact) -> Bool {
  one.really is some(face)
    and other.really is some(other_face)
    and ((one.about.id == other.about.id and face.id == other_face.id)
      or (one.about.id == other_face.id and face.id == other.about.id))
}

// For each disproved belief's id, the positions of the facts that disprove it, in order.
type Corrections = Map<Text, List<Int>>

// A correction counts even if it's disproved in its turn, so that no belief ever comes back.
pub fn corrections(facts: [Fact]) -> Corrections {
  claim every id: Text { result.has(id) == is_disproved(facts, id) }

  unmaskings = Unmaskings(facts)
  var found = Corrections()
  for at, fact in facts {
    invariant every id: Text {
      found.has(id) == any i in 0..at { disproves(facts, i, id) }
    }

    for id in fact.disproves { note(edit found, id, at) }
    for i in unmaskings.disproved_by(facts, at) { note(edit found, facts[i].id, at) }
  }

  found
}

// The same, for each fact in turn.
pub fn against_each(facts: [Fact]) -> List<List<Int>> {
  found = corrections(facts)
  facts.map(it => found.get(it.id) else [])
}

fn note(edit found: Corrections, id: Str, at: Int) {
  edit positions = found.get_or_insert(id, [])
  if positions.last() != at { positions.push(at) }
}

// The positions of the unmaskings, so that no fact has to look through them all.
data Unmaskings {
  by_id: Map<Text, List<Int>>,
  by_mask: Map<Text, List<Int>>,
  by_pair: Map<(Text, Text), List<Int>>,
}

fn Unmaskings.new(facts: [Fact]) -> Unmaskings {
  var found = Unmaskings { by_id: Map(), by_mask: Map(), by_pair: Map() }
  for at, fact in facts {
    pair = fact.pair() else continue
    found.by_id.get_or_insert(fact.id, []).push(at)
    found.by_mask.get_or_insert(fact.about.id, []).push(at)
    found.by_pair.get_or_insert(pair, []).push(at)
  }

  found
}

// The positions of the unmaskings that the fact at `at` ticks or replaces, and of their repeats.
fn Unmaskings.disproved_by(self, facts: [Fact], at: Int) -> List<Int> {
  fact = facts[at]
  var suspects = fact.disproves.flat_map(id => @by_id.get(id) else [])
  if fact.really is not none { suspects.extend(@by_mask.get(fact.about.id) else []) }
  corrected = suspects.filter(i => i < at and fact.corrects(facts[i]))
  pairs = Set.of(corrected.filter_map(i => facts[i].pair()))
  pairs.keys().flat_map(pair => @by_pair.get(pair) else []).filter(i => i < at)
}

spec fn disproves(facts: [Fact], at: Int, id: Text) -> Bool {
  facts.get(at) is some(fact)
    and (fact.disproves.has(id)
      or any i in 0..at { facts[i].id == id and parts(facts, at, facts[i]) })
}
