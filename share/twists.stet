// What else a twist has to disprove, for viewers who skip an episode or watch one late. The fact
// form ticks these beliefs, and the writers' lists warn of any that's left out.
import ./story { Fact }

// A fact that's saved, or is still being typed. If it's an unmasking, `face_id` is whom it shows.
pub data Twist { about_id: Text, face_id: Text?, ticked: List<Text> }

fn Twist.corrects(self, earlier: Fact) -> Bool {
  @ticked.has(earlier.id)
    or (@face_id is some(face_id) and earlier.shows_another_face(@about_id, face_id))
}

// The unmaskings that the twist crosses out: those that it ticks or replaces, and their repeats.
pub fn Twist.unmaskings_crossed_out(self, earlier: [Fact]) -> List<Fact> {
  pairs = @pairs_parted(earlier)
  earlier.filter(it => it.pair() is some(pair) and pairs.has(pair))
}

fn Twist.pairs_parted(self, earlier: [Fact]) -> Set<(Text, Text)> {
  Set.of(earlier.filter_map(it => if @corrects(it) { it.pair() } else { none }))
}

// Returns the beliefs at the `disproved` positions, and all that the twist should tick with them.
// `earlier` has the facts before it, in the story's order, and `against` what disproves each.
pub fn Twist.overturned(
  self,
  earlier: [Fact],
  against: [List<Int>],
  disproved: [Int],
) -> List<Fact> {
  var has_fallen = List.filled(earlier.size, false), pending = List<Int>()
  for at in disproved {
    has_fallen[at] = true
    pending.push(at)
  }

  while pending.pop() is some(at) {
    belief = earlier[at]

    // To say it again after it has been disproved is to state it afresh, and isn't a repeat.
    end = against[at].first() else earlier.size
    for i, other in earlier {
      if i >= end { break }
      if has_fallen[i] { continue }

      // The twist doesn't overturn a face that it brings back, unless the belief has that ticked.
      was_disproved =
        against[i].has(at) and (belief.disproves.has(other.id) or not @brings_back(other))
      if was_disproved or joins(other, belief.about.id, belief.really?.id) {
        has_fallen[i] = true
        pending.push(i)
      }
    }
  }

  // An unmasking that's left standing was stated afresh, and a tick on an older one would cross it
  // out. That's for the writer to choose.
  positions = List.filled_by(earlier.size, at => at)
  standing = positions.filter(at => not has_fallen[at]).filter_map(at => earlier[at].pair())
  parted = @pairs_parted(earlier)
  spared = Set.of(standing.filter(pair => not parted.has(pair)))
  fallen = positions.filter(at => has_fallen[at]).map(at => earlier[at])
  fallen.filter(it => not (it.pair() is some(pair) and spared.has(pair)))
}

fn Twist.brings_back(self, unmasking: Fact) -> Bool {
  unmasking.really?.id == @face_id or joins(unmasking, @about_id, @face_id)
}

// Whether this fact says that these two are one person, whichever of them it calls the mask.
fn joins(fact: Fact, mask_id: Str, face_id: Text?) -> Bool {
  face_id is some(id) and id != mask_id and fact.names(mask_id) and fact.names(id)
}
