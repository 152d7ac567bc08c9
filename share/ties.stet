// What a twist crosses out, and what else it has to tick for viewers who skip an episode or watch
// one late. The fact form ticks those beliefs, and the writers' lists warn of any that's left out.
//
// `earlier` has the facts before the twist, in the story's order, and the ties begin with theirs.
import ./disproofs { corrections, numbered }
import ./story { Fact, Twist }

// For each fact in turn, the positions of those that disprove it, and a number for its topic.
pub data Ties { against: List<List<Int>>, topics: List<Int> }

// `corrections` only numbers the topics that the saved facts may disprove, which keeps a guide
// quick. A writer may be about to tick any belief, so this numbers them all.
pub fn Ties.new(facts: [Fact]) -> Ties {
  found = corrections(facts)
  Ties {
    against: facts.map(it => found.get(it.id) else []),
    topics: numbered(facts.map(it => some(it.topic()))).filter_map(it => it),
  }
}

// The facts that the twist ticks or replaces, and their repeats.
pub fn Ties.crossed_out_by(self, twist: Twist, earlier: [Fact]) -> List<Fact> {
  corrected = @topics_corrected_by(twist, earlier)
  positions(earlier).filter(at => corrected.has(@topics[at])).map(at => earlier[at])
}

fn Ties.topics_corrected_by(self, twist: Twist, earlier: [Fact]) -> Set<Int> {
  Set.of(positions(earlier).filter(at => twist.corrects(earlier[at])).map(at => @topics[at]))
}

// The beliefs at the `starts` positions, and all that the twist should tick along with them.
pub fn Ties.called_for(self, twist: Twist, earlier: [Fact], starts: [Int]) -> List<Fact> {
  if starts.is_empty() { return [] }
  is_in_chain = @chain_behind(twist, earlier, starts)
  spared = @topics_to_spare(twist, earlier, is_in_chain)
  positions(earlier)
    .filter(at => is_in_chain[at] and not spared.has(@topics[at]))
    .map(at => earlier[at])
}

// Says of each earlier fact whether it's in the chain. That has the starts, what they repeat or
// disproved, what those did in their turn, and so on.
fn Ties.chain_behind(self, twist: Twist, earlier: [Fact], starts: [Int]) -> List<Bool> {
  var is_in_chain = List.filled(earlier.size, false), pending = List<Int>()
  for at in starts {
    is_in_chain[at] = true
    pending.push(at)
  }

  while pending.pop() is some(at) {
    belief = earlier[at]

    // A repeat that comes after the belief's disproof is fresh, and isn't part of its chain.
    end = @against[at].first() else earlier.size
    for i, other in earlier {
      if i >= end { break }
      if is_in_chain[i] { continue }

      // Nor is a face that the twist brings back, unless the belief has that ticked.
      was_disproved =
        @against[i].has(at) and (belief.disproves.has(other.id) or not brings_back(twist, other))
      if was_disproved or @topics[i] == @topics[at] {
        is_in_chain[i] = true
        pending.push(i)
      }
    }
  }

  is_in_chain
}

// A tick crosses out its whole topic, with any fresh repeat that's outside the chain. That's for
// the writer to choose, unless the twist crosses out that topic anyway.
fn Ties.topics_to_spare(self, twist: Twist, earlier: [Fact], is_in_chain: [Bool]) -> Set<Int> {
  corrected = @topics_corrected_by(twist, earlier)
  kept = positions(earlier).filter(at => not is_in_chain[at] and not corrected.has(@topics[at]))
  Set.of(kept.map(at => @topics[at]))
}

// Whether the twist shows this fact's face again, or joins its two names the other way round.
fn brings_back(twist: Twist, fact: Fact) -> Bool {
  twist.face_id is some(face_id)
    and (fact.really?.id == face_id
      or (face_id != twist.about_id and fact.names(twist.about_id) and fact.names(face_id)))
}

fn positions(facts: [Fact]) -> List<Int> { List.filled_by(facts.size, at => at) }
