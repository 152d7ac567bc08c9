// Which facts disprove which. `facts` is always in the story's order.
import /share/story { Fact }
import ./identities { show_two_faces }

pub spec fn is_disproved(facts: [Fact], id: Text) -> Bool {
  is_replaced(facts, id) or any fact in facts { fact.disproves.has(id) }
}

// A mask has one face, so an unmasking is replaced by a later one that shows someone else.
pub spec fn is_replaced(facts: [Fact], id: Text) -> Bool {
  any later in 0..facts.size {
    any earlier in 0..later {
      facts[earlier].id == id and show_two_faces(facts[earlier], facts[later])
    }
  }
}

// For each disproved belief's id, the positions of the facts that disprove it, in order. A
// correction counts even if it's disproved in its turn, so that no belief ever comes back.
pub fn corrections(facts: [Fact]) -> Map<Text, List<Int>> {
  claim every id: Text { result.has(id) == is_disproved(facts, id) }

  var found = Map<Text, List<Int>>(), unmaskings = Map<Text, List<Int>>()
  for at, fact in facts {
    invariant every id: Text {
      found.has(id) == any i in 0..at { disproves(facts, i, id) }
    }

    invariant every _, positions in unmaskings {
      every i in positions { 0 <= i < at }
    }

    invariant every i in 0..at {
      if facts[i].really is not none {
        unmaskings.get(facts[i].about.id) is some(positions) and positions.has(i)
      }
    }

    spec before = found
    for id in fact.disproves { found.get_or_insert(id, []).push(at) }
    if fact.really is none { continue }

    edit same_mask = unmaskings.get_or_insert(fact.about.id, [])
    spec ticked = found
    for done, earlier in same_mask {
      invariant every id: Text {
        found.has(id)
          == (ticked.has(id)
            or any i in same_mask[..done] { facts[i].id == id and show_two_faces(facts[i], fact) })
      }

      if fact.replaces(facts[earlier]) { found.get_or_insert(facts[earlier].id, []).push(at) }
    }

    prove every id: Text {
      found.has(id) == (before.has(id) or disproves(facts, at, id))
    }

    same_mask.push(at)
  }

  found
}

spec fn disproves(facts: [Fact], at: Int, id: Text) -> Bool {
  facts.get(at) is some(fact)
    and (fact.disproves.has(id)
      or any i in 0..at { facts[i].id == id and show_two_faces(facts[i], fact) })
}
