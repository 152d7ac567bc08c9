// A warning is judged by the guides that viewers would really get.
import /share/story { Episode }
import ./entries { Knowledge, fact, names_joined }

// With so few characters, an unmasking is often repeated.
type Someone = Int where 0 <= it <= 2
type StepsBack = Int where 0 <= it <= 2
pub data Drawn { about: Someone, really: Someone?, disproves: StepsBack?, shares_episode: Bool }
pub type Plot = List<Drawn> where it.size <= 12

// Makes a story that the server would accept. Its episodes' ids sort in the story's order.
pub fn story_of(plot: Plot) -> List<Fact> {
  var facts = List<Fact>(), episode_count = 0
  for i, drawn in plot {
    name: Text = "P{drawn.about}"
    face = if drawn.really == drawn.about { none } else { drawn.really.map(it => Text("P{it}")) }
    beliefs = facts.filter(it => it.names(name)).reversed()
    ticked = if drawn.disproves is some(n) { beliefs.get(n)?.id } else { none }
    told = fact(name, "{i}", really: face, disproves: [ticked].filter_map(it => it))
    if not drawn.shares_episode { episode_count += 1 }
    facts.push(Fact {
      ..told,
      episode: Episode { ..told.episode, id: "{episode_count.zero_pad(2)}" },
    })
  }

  facts
}

// Whether a viewer who has seen only these two facts' episodes is given the first as true.
fn is_still_believed(facts: [Fact], belief: Fact, twist: Fact) -> Bool {
  seen = facts.filter(it => it.episode == belief.episode or it.episode == twist.episode)
  Knowledge(seen).facts.any(it => it.id == belief.id)
}

// Whether `other` makes the same unmasking as `belief`, before anything has corrected that.
fn is_repeat(facts: [Fact], other: Fact, belief: Fact) -> Bool {
  (start, end) = (facts.find(belief) else never, facts.find(other) else never)
  belief.really is not none
    and names_joined(other) == names_joined(belief)
    and (end < start or not facts[start + 1..end + 1].any(it => it.corrects(belief)))
}

test "a late episode brings back nothing that a twist overturns, unless the writer is warned" (
  plot: Plot,
) {
  facts = story_of(plot)
  for at, thread in threads_of(facts, _ => true) {
    overturned = thread.disproves + thread.loose_ends
    for kept in facts[..at].filter(it => is_still_believed(facts, it, thread.fact)) {
      is_restated = names_joined(kept) == names_joined(thread.fact)
      if overturned.any(
        it => it.disproves.has(kept.id) or (is_repeat(facts, kept, it) and not is_restated)
      ) {
        expect thread.loose_ends.has(kept)
      }
    }
  }
}

test "each warning is true of a viewer who skips from the belief to the twist" (plot: Plot) {
  facts = story_of(plot)
  for thread in threads_of(facts, _ => true) {
    for belief in thread.loose_ends { expect is_still_believed(facts, belief, thread.fact) }
  }
}

test "a writer who ticks all that a warning names gets no new one" (plot: Plot) {
  facts = story_of(plot)
  for at, thread in threads_of(facts, _ => true) {
    var mended = copy facts
    mended[at].disproves.extend(thread.loose_ends.map(it => it.id))
    expect threads_of(mended, it => it.id == thread.fact.id)[0].loose_ends.is_empty()
  }
}

test "a face that has come back doesn't fall with the first time that it was shown" {
  ticked: List<Text> = each(["ben"], ["ben", "ada"])
  facts = [
    fact("Shadow", "ada", really: "Ada"),
    fact("Shadow", "ben", really: "Ben"),
    fact("Shadow", "ada again", really: "Ada"),
    fact("Shadow", "ben lied", disproves: ticked),
  ]
  expect not threads_of(facts, _ => true)[3].loose_ends.has(facts[2])
}
