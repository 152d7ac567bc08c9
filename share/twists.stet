// What else a twist has to disprove, for viewers who skip an episode or watch one late. The fact
// form ticks these beliefs, and the writers' lists warn of any that's left out.
import ./story { Fact }

// Returns the beliefs that the twist disproves, and all that fall with them. `earlier` has the
// facts before it, in the story's order. If it's an unmasking, `face_id` is whom it shows.
pub fn overturned(
  earlier: [Fact],
  about_id: Str,
  face_id: Text?,
  is_disproved: fn(Fact) -> Bool,
) -> List<Fact> {
  positions = List.filled_by(earlier.size, at => at)
  var has_fallen = earlier.map(is_disproved)
  var pending = positions.filter(at => has_fallen[at])
  while pending.pop() is some(at) {
    belief = earlier[at]

    // To say it again after it has been corrected is to state it afresh, and isn't a repeat.
    correction = earlier[at + 1..].find_where(it => it.corrects(belief))
    end = if correction is some(gap) { at + 1 + gap } else { earlier.size }
    for i, other in earlier[..end] {
      if has_fallen[i] { continue }

      // The twist doesn't overturn a face that it brings back.
      was_replaced = i < at and belief.replaces(other) and other.really?.id != face_id
      is_repeat =
        joins(other, belief.about.id, belief.really?.id) and not joins(other, about_id, face_id)
      if belief.disproves.has(other.id) or was_replaced or is_repeat {
        has_fallen[i] = true
        pending.push(i)
      }
    }
  }

  positions.filter(at => has_fallen[at]).map(at => earlier[at])
}

// Whether this fact says that these two are one person, whichever of them it calls the mask.
fn joins(fact: Fact, mask_id: Str, face_id: Text?) -> Bool {
  face_id is some(id) and id != mask_id and fact.names(mask_id) and fact.names(id)
}
