// How each fact is tied to the others, for the writers to check.
import /share/disproofs
import /share/story { Fact }
import /share/ties { Ties }

// `loose_ends` has the beliefs that this fact should tick, but doesn't tick or replace, which a
// viewer may therefore keep.
pub data Thread {
  fact: Fact,
  disproves: List<Fact>,
  disproved_by: List<Fact>,
  loose_ends: List<Fact>,
}

// `all_facts` is in the story's order.
pub fn threads_of(all_facts: [Fact], is_wanted: fn(Fact) -> Bool) -> List<Thread> {
  ties = Ties(all_facts)
  var found = List<Thread>()
  for at, fact in all_facts {
    if is_wanted(fact) { found.push(Thread(all_facts, ties, at)) }
  }

  found
}

fn Thread.new(all_facts: [Fact], ties: Ties, at: Int) -> Thread {
  (earlier, fact) = (all_facts[..at], all_facts[at])
  disproved = List.filled_by(at, i => i).filter(i => ties.against[i].has(at))
  twist = fact.twist()
  called_for = ties.called_for(twist, earlier, disproved)
  Thread {
    fact,
    disproves: disproved.map(i => earlier[i]),
    disproved_by: ties.against[at].map(i => all_facts[i]),
    loose_ends: called_for.filter(
      it => not twist.corrects(it) and can_outlast(all_facts, it, fact)
    ),
  }
}

// Whether a viewer who has seen just these two facts' episodes keeps the belief.
fn can_outlast(all_facts: [Fact], belief: Fact, twist: Fact) -> Bool {
  seen =
    all_facts.filter(it => it.episode.id == belief.episode.id or it.episode.id == twist.episode.id)
  not disproofs.corrections(seen).has(belief.id)
}
