// How each fact is tied to the others, for the writers to check.
import /share/story { Fact }

// `loose_ends` has the beliefs that this fact only disproves by way of another. A viewer who skips
// that one's episode keeps them.
pub data Thread {
  fact: Fact,
  disproves: List<Fact>,
  disproved_by: List<Fact>,
  loose_ends: List<Fact>,
}

// `all_facts` is in the story's order.
pub fn threads_of(all_facts: [Fact], is_wanted: fn(Fact) -> Bool) -> List<Thread> {
  var found = List<Thread>()
  for at, fact in all_facts {
    if is_wanted(fact) {
      found.push(Thread(all_facts[..at], fact, all_facts[at + 1..]))
    }
  }

  found
}

fn Thread.new(earlier: [Fact], fact: Fact, later: [Fact]) -> Thread {
  face_id = fact.really?.id
  var disproves = List<Fact>(), loose_ends = List<Fact>()
  for belief in reverse earlier {
    if fact.corrects(belief) {
      disproves.push(belief)
    } else if disproves.any(it => it.passes_on(belief, face_id)) {
      loose_ends.push(belief)
    }
  }

  disproves.reverse()
  loose_ends.reverse()
  Thread { fact, disproves, disproved_by: later.filter(it => it.corrects(fact)), loose_ends }
}
