// How each fact is tied to the others, for the writers to check.
import /share/story { Fact }
import /share/twists

// `loose_ends` has the beliefs that this fact overturns but doesn't disprove, which a viewer may
// therefore keep.
pub data Thread {
  fact: Fact,
  disproves: List<Fact>,
  disproved_by: List<Fact>,
  loose_ends: List<Fact>,
}

// `all_facts` is in the story's order.
pub fn threads_of(all_facts: [Fact], is_wanted: fn(Fact) -> Bool) -> List<Thread> {
  var found = List<Thread>()
  for at, fact in all_facts {
    if is_wanted(fact) { found.push(Thread(all_facts, at)) }
  }

  found
}

fn Thread.new(all_facts: [Fact], at: Int) -> Thread {
  (earlier, fact, later) = (all_facts[..at], all_facts[at], all_facts[at + 1..])
  overturned = twists.overturned(earlier, fact.about.id, fact.really?.id, it => fact.corrects(it))
  Thread {
    fact,
    disproves: earlier.filter(it => fact.corrects(it)),
    disproved_by: later.filter(it => it.corrects(fact)),
    loose_ends: overturned.filter(it => not fact.corrects(it) and can_outlast(all_facts, it, fact)),
  }
}

// Nobody sees half of an episode, so a correction in the belief's or the twist's can't be skipped.
fn can_outlast(all_facts: [Fact], belief: Fact, twist: Fact) -> Bool {
  at = all_facts.find_where(it => it.id == belief.id) else panic("a belief is one of the facts")
  not all_facts[at + 1..].any(it => {
    (it.episode.id == belief.episode.id or it.episode.id == twist.episode.id)
      and it.corrects(belief)
  })
}
