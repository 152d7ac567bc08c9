// How each fact is tied to the others, for the writers to check.
import /share/story { Fact }

// `loose_ends` has the beliefs that this fact only disproves by way of another. A viewer who skips
// that one's episode keeps them.
pub data Thread {
  fact: Fact,
  disproves: List<Fact>,
  disproved_by: List<Fact>,
  loose_ends: List<Fact>,
}

pub fn Thread.new(fact: Fact, all_facts: [Fact]) -> Thread {
  disproves = all_facts.filter(it => fact.disproves.has(it.id))
  further_back = disproves.flat_map(it => it.disproves).filter(id => not fact.disproves.has(id))
  Thread {
    fact,
    disproves,
    disproved_by: all_facts.filter(it => it.disproves.has(fact.id)),
    loose_ends: all_facts.filter(it => further_back.has(it.id)),
  }
}
