// Which facts disprove which. `facts` is always in the story's order.
import ./story { Fact }

pub spec fn is_disproved(facts: [Fact], id: Text) -> Bool {
  is_replaced(facts, id)
    or falls_as_repeat(facts, id)
    or any fact in facts { fact.disproves.has(id) }
}

// A mask has one face, so an unmasking is replaced by a later one that shows someone else.
pub spec fn is_replaced(facts: [Fact], id: Text) -> Bool {
  any later in 0..facts.size {
    any earlier in 0..later {
      facts[earlier].id == id and show_two_faces(facts[earlier], facts[later])
    }
  }
}

// A fact that ticks or replaces an unmasking disproves each earlier one of the same two names.
pub spec fn falls_as_repeat(facts: [Fact], id: Text) -> Bool {
  any later in 0..facts.size {
    any repeat in 0..later { facts[repeat].id == id and parts(facts, later, facts[repeat]) }
  }
}

// Whether the fact at this position ticks or replaces any unmasking of the repeat's two names.
spec fn parts(facts: [Fact], at: Int, repeat: Fact) -> Bool {
  facts.get(at) is some(twist) and any i in 0..at {
    (twist.disproves.has(facts[i].id) or show_two_faces(facts[i], twist))
      and join_the_same_two(facts[i], repeat)
  }
}

// Whether these unmask the same character as two different people.
pub spec fn show_two_faces(one: Fact, other: Fact) -> Bool {
  one.about.id == other.about.id
    and one.really is some(face)
    and other.really is some(other_face)
    and face.id != other_face.id
}

spec fn join_the_same_two(one: Fact, other: Fact) -> Bool {
  one.really is some(face)
    and other.really is some(other_face)
    and ((one.about.id == other.about.id and face.id == other_face.id)
      or (one.about.id == other_face.id and face.id == other.about.id))
}

// For each disproved belief's id, the positions of the facts that disprove it, in order.
pub type Corrections = Map<Text, List<Int>>

// A correction counts even if it's disproved in its turn, so that no belief ever comes back.
pub fn corrections(facts: [Fact]) -> Corrections {
  claim every id: Text { result.has(id) == is_disproved(facts, id) }

  unmaskings = Unmaskings(facts)
  var found = Corrections()
  for at, fact in facts {
    invariant every id: Text {
      found.has(id) == any i in 0..at { disproves(facts, i, id) }
    }

    for id in fact.disproves { note(edit found, id, at) }
    for i in unmaskings.disproved_by(facts, at) { note(edit found, facts[i].id, at) }
  }

  found
}

// The same, for each fact in turn.
pub fn against_each(facts: [Fact]) -> List<List<Int>> {
  found = corrections(facts)
  facts.map(it => found.get(it.id) else [])
}

fn note(edit found: Corrections, id: Str, at: Int) {
  edit positions = found.get_or_insert(id, [])
  if positions.last() != at { positions.push(at) }
}

// The positions of the unmaskings, so that no fact has to look through them all. Each pair of names
// has a number, which is quicker to compare.
data Unmaskings {
  by_id: Index<Text>,
  by_mask: Index<Text>,
  by_pair: Index<Int>,
  pair_numbers: List<Int?>,
}

fn Unmaskings.new(facts: [Fact]) -> Unmaskings {
  pairs = Set.of(facts.filter_map(it => it.pair()))
  pair_numbers: List<Int?> = facts.map(it => Int(try pairs.position(try it.pair())))
  Unmaskings {
    by_id: index_of(facts.map(it => if it.really is none { none } else { some(it.id) })),
    by_mask: index_of(facts.map(it => if it.really is none { none } else { some(it.about.id) })),
    by_pair: index_of(pair_numbers),
    pair_numbers,
  }
}

// The positions of the unmaskings that the fact at `at` ticks or replaces, and of their repeats.
fn Unmaskings.disproved_by(self, facts: [Fact], at: Int) -> List<Int> {
  fact = facts[at]
  ticked = look_up(@by_id, fact.disproves)
  same_mask = if fact.really is none { [] } else { look_up(@by_mask, [fact.about.id]) }
  corrected = (ticked + same_mask).filter(i => i < at and fact.corrects(facts[i]))
  pairs = Set.of(corrected.filter_map(i => @pair_numbers[i]))
  look_up(@by_pair, pairs.keys()).filter(i => i < at)
}

type Index<K> = Map<K, List<Int>>

fn index_of<K: Key + Copy>(keys: [K?]) -> Index<K> {
  var index = Index<K>()
  for at, it in keys {
    if it is some(key) { index.get_or_insert(key, []).push(at) }
  }

  index
}

fn look_up<K: Key>(index: Index<K>, keys: [K]) -> List<Int> {
  var found = List<Int>()
  for key in keys {
    if index.get(key) is some(positions) { found.extend(positions) }
  }

  found
}

spec fn disproves(facts: [Fact], at: Int, id: Text) -> Bool {
  facts.get(at) is some(fact)
    and (fact.disproves.has(id)
      or any i in 0..at { facts[i].id == id and parts(facts, at, facts[i]) })
}
