// Which facts disprove which. `facts` is always in the story's order.
part proofs/disproofs

import ./story { Fact }

pub spec fn is_disproved(facts: [Fact], id: Text) -> Bool {
  is_replaced(facts, id)
    or falls_as_repeat(facts, id)
    or any fact in facts { fact.disproves.has(id) }
}

// A mask has one face, so an unmasking is replaced by a later one that shows someone else.
pub spec fn is_replaced(facts: [Fact], id: Text) -> Bool {
  any later in 0..facts.size {
    any earlier in 0..later {
      facts[earlier].id == id and show_two_faces(facts[earlier], facts[later])
    }
  }
}

// A fact that ticks or replaces an unmasking disproves each earlier one of the same two names.
pub spec fn falls_as_repeat(facts: [Fact], id: Text) -> Bool {
  any later in 0..facts.size {
    any repeat in 0..later {
      facts[repeat].id == id and parts(facts, later, facts[repeat])
    }
  }
}

// Whether the fact at this position ticks or replaces any unmasking of the repeat's two names.
spec fn parts(facts: [Fact], at: Int, repeat: Fact) -> Bool {
  facts.get(at) is some(twist) and any i in 0..at {
    (twist.disproves.has(facts[i].id) or show_two_faces(facts[i], twist))
      and join_the_same_two(facts[i], repeat)
  }
}

// Whether these unmask the same character as two different people.
pub spec fn show_two_faces(one: Fact, other: Fact) -> Bool {
  one.about.id == other.about.id
    and one.really is some(face)
    and other.really is some(other_face)
    and face.id != other_face.id
}

spec fn join_the_same_two(one: Fact, other: Fact) -> Bool {
  one.really is some(face)
    and other.really is some(other_face)
    and ((one.about.id == other.about.id and face.id == other_face.id)
      or (one.about.id == other_face.id and face.id == other.about.id))
}

// For each disproved belief's id, the positions of the facts that disprove it, in order.
pub type Corrections = Map<Text, List<Int>>

// A correction counts even if it's disproved in its turn, so that no belief ever comes back.
pub fn corrections(facts: [Fact]) -> Corrections {
  claim every id: Text { result.has(id) == is_disproved(facts, id) }

  unmaskings = Unmaskings(facts)
  var found = Corrections()
  for at, fact in facts {
    invariant every id: Text {
      found.has(id) == any i in 0..at { disproves(facts, i, id) }
    }

    spec before = found
    for done, ticked_id in fact.disproves {
      invariant every id: Text {
        found.has(id) == (before.has(id) or fact.disproves[..done].has(id))
      }

      note(edit found, ticked_id, at)
    }

    spec ticked = found
    fallen = unmaskings.disproved_by(facts, at)
    for done, earlier in fallen {
      invariant every id: Text {
        found.has(id) == (ticked.has(id) or any i in fallen[..done] { facts[i].id == id })
      }

      note(edit found, facts[earlier].id, at)
    }

    prove every id: Text {
      found.has(id) == (before.has(id) or disproves(facts, at, id))
    }
  }

  found
}

// The same, for each fact in turn.
pub fn against_each(facts: [Fact]) -> List<List<Int>> {
  found = corrections(facts)
  facts.map(it => found.get(it.id) else [])
}

fn note(edit found: Corrections, id: Str, at: Int) {
  edit positions = found.get_or_insert(id, [])
  if positions.last() != at { positions.push(at) }
}

// The positions of the unmaskings, so that no fact has to look through them all. Each pair of names
// has a number, which is quicker to compare.
data Unmaskings {
  by_id: Index<Text>,
  by_mask: Index<Text>,
  by_pair: Index<Int>,
  pair_numbers: List<Int?>,
}

fn Unmaskings.new(facts: [Fact]) -> Unmaskings {
  claim result.hold(facts)

  pairs = Set.of(facts.filter_map(it => it.pair()))
  pair_numbers: List<Int?> = facts.map(it => Int(try pairs.position(try it.pair())))
  Unmaskings {
    by_id: index_of(facts.map(it => if it.really is none { none } else { some(it.id) })),
    by_mask: index_of(facts.map(it => if it.really is none { none } else { some(it.about.id) })),
    by_pair: index_of(pair_numbers),
    pair_numbers,
  }
}

// The positions of the unmaskings that the fact at `at` ticks or replaces, and of their repeats.
fn Unmaskings.disproved_by(self, facts: [Fact], at: Int) -> List<Int> {
  proved require @hold(facts) and 0 <= at < facts.size

  claim every i: Int {
    result.has(i) == (0 <= i < at and parts(facts, at, facts[i]))
  }

  fact = facts[at]
  ticked = look_up(@by_id, fact.disproves)
  same_mask = if fact.really is none { [] } else { look_up(@by_mask, [fact.about.id]) }
  corrected = (ticked + same_mask).filter(i => i < at and fact.corrects(facts[i]))
  pairs = Set.of(corrected.filter_map(i => @pair_numbers[i])).keys()
  repeats = look_up(@by_pair, pairs)

  // To share a number with a corrected unmasking is to share its two names.
  prove every i in 0..at {
    corrected.has(i) == (facts[i].really is not none and fact.corrects(facts[i]))
  }

  prove every i in corrected {
    if @pair_numbers[i] is some(number) { pairs.has(number) }
  }

  prove every number in pairs {
    any i in corrected { @pair_numbers[i] == some(number) }
  }

  prove every j in 0..at {
    repeats.has(j) == (@pair_numbers[j] is some(number) and pairs.has(number))
  }

  prove every j in 0..at {
    if repeats.has(j) { parts(facts, at, facts[j]) }
  }

  prove every j in 0..at {
    if parts(facts, at, facts[j]) { repeats.has(j) }
  }

  repeats.filter(i => i < at)
}

type Index<K> = Map<K, List<Int>>

fn index_of<K: Key + Copy>(keys: [K?]) -> Index<K> {
  claim every key: K {
    every i: Int {
      is_filed(result, key, i) == (0 <= i < keys.size and keys[i] == some(key))
    }
  }

  var index = Index<K>()
  for at, it in keys {
    invariant every key: K {
      every i: Int {
        is_filed(index, key, i) == (0 <= i < at and keys[i] == some(key))
      }
    }

    if it is some(key) { index.get_or_insert(key, []).push(at) }
  }

  index
}

fn look_up<K: Key>(index: Index<K>, keys: [K]) -> List<Int> {
  claim every i: Int {
    result.has(i) == any key in keys { is_filed(index, key, i) }
  }

  var found = List<Int>()
  for done, key in keys {
    invariant every i: Int {
      found.has(i) == any it in keys[..done] { is_filed(index, it, i) }
    }

    if index.get(key) is some(positions) { found.extend(positions) }
  }

  found
}
