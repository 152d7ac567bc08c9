// What else a twist has to disprove, for viewers who skip an episode or watch one late. The fact
// form ticks these beliefs, and the writers' lists warn of any that's left out.
import ./disproofs { Ties }
import ./story { Fact }

// A fact that's saved, or is still being typed. If it's an unmasking, `face_id` is whom it shows.
pub data Twist { about_id: Text, face_id: Text?, ticked: List<Text> }

fn Twist.corrects(self, earlier: Fact) -> Bool {
  @ticked.has(earlier.id)
    or (@face_id is some(face_id) and earlier.shows_another_face(@about_id, face_id))
}

// What the twist crosses out: the facts that it ticks or replaces, and their repeats. `earlier` has
// the facts before it, in the story's order, and `ties` begins with theirs.
pub fn Twist.crossed_out(self, earlier: [Fact], ties: Ties) -> List<Fact> {
  corrected = @topics_corrected(earlier, ties)
  positions(earlier).filter(at => corrected.has(ties.topics[at])).map(at => earlier[at])
}

fn Twist.topics_corrected(self, earlier: [Fact], ties: Ties) -> Set<Int> {
  Set.of(positions(earlier).filter(at => @corrects(earlier[at])).map(at => ties.topics[at]))
}

// Returns the beliefs at the `disproved` positions, and all that the twist should tick with them.
pub fn Twist.overturned(self, earlier: [Fact], ties: Ties, disproved: [Int]) -> List<Fact> {
  if disproved.is_empty() { return [] }
  Ties { against, topics } = ties
  var has_fallen = List.filled(earlier.size, false), pending = List<Int>()
  for at in disproved {
    has_fallen[at] = true
    pending.push(at)
  }

  while pending.pop() is some(at) {
    belief = earlier[at]

    // To say it again after it has been disproved is to state it afresh, and isn't a repeat.
    end = against[at].first() else earlier.size
    for i, other in earlier {
      if i >= end { break }
      if has_fallen[i] { continue }

      // The twist doesn't overturn a face that it brings back, unless the belief has that ticked.
      was_disproved =
        against[i].has(at) and (belief.disproves.has(other.id) or not @brings_back(other))
      if was_disproved or topics[i] == topics[at] {
        has_fallen[i] = true
        pending.push(i)
      }
    }
  }

  // A repeat that's left standing was stated afresh, and a tick on an older one would cross it out.
  // That's for the writer to choose.
  standing = Set.of(positions(earlier).filter(at => not has_fallen[at]).map(at => topics[at]))
  corrected = @topics_corrected(earlier, ties)
  positions(earlier)
    .filter(at => has_fallen[at] and (corrected.has(topics[at]) or not standing.has(topics[at])))
    .map(at => earlier[at])
}

// Whether the twist shows this fact's face again, or joins its two names the other way round.
fn Twist.brings_back(self, fact: Fact) -> Bool {
  @face_id is some(face_id)
    and (fact.really?.id == face_id
      or (face_id != @about_id and fact.names(@about_id) and fact.names(face_id)))
}

fn positions(facts: [Fact]) -> List<Int> { List.filled_by(facts.size, at => at) }
