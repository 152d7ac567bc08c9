// NOTES.md's rules for copies and disproofs, for the tests' slow models. These look like the code
// that they check, and have to stay apart from it.
import /share/story { Fact }
import ../entries { CrossedOut, Knowledge, Line }

// The tests that use this only draw ASCII wordings.
pub fn are_copies(one: Line, other: Line) -> Bool {
  one.about == other.about
    and one.really == other.really
    and one.text.trim().equals_no_case_ascii(other.text.trim())
}

pub fn are_repeats(one: Line, other: Line) -> Bool {
  are_copies(one, other) or join_the_same_two(one, other)
}

fn join_the_same_two(one: Line, other: Line) -> Bool {
  one.really is some(face)
    and ((other.about == one.about and other.really == face)
      or (other.about == face and other.really == one.about))
}

pub fn ticks_or_replaces(later: Fact, belief: Fact) -> Bool {
  is_new_face = later.about == belief.about
    and belief.really is not none
    and later.really is not none
    and later.really != belief.really
  is_new_face or later.disproves.has(belief.id)
}

// Puts each fact on one line with its copies.
pub fn said_once(known: Knowledge) -> Knowledge {
  var standing = List<CrossedOut>(), crossed_out = List<CrossedOut>()
  for line in known.facts {
    mention(edit standing, CrossedOut { belief: line, disproved_in: [] })
  }

  for it in known.crossed_out { mention(edit crossed_out, it) }
  Knowledge { facts: standing.map(it => it.belief), crossed_out }
}

fn mention(edit lines: List<CrossedOut>, told: CrossedOut) {
  for edit it in lines {
    if not are_copies(it.belief, told.belief) { continue }
    episode = told.belief.episode
    if episode != it.belief.episode and not it.belief.also_in.has(episode) {
      it.belief.also_in.push(episode)
    }

    it.disproved_in.extend(told.disproved_in.filter(one => not it.disproved_in.has(one)))
    it.disproved_in.sort_by(one => one.season * 10_000 + one.number)
    return
  }

  lines.push(told)
}
