// A warning is judged by the guides that viewers would really get.
import /share/story { Episode }
import ./entries { Knowledge, are_copies, fact, names_joined }

// With so few characters and wordings, an unmasking or a belief is often repeated.
type Someone = Int where 0 <= it <= 2
type StepsBack = Int where 0 <= it <= 2
type Wording = Int where 0 <= it <= 2
const wordings: List<Text> = ["Hums.", " HUMS. ", "Hums"]

pub data Drawn {
  about: Someone,
  wording: Wording,
  really: Someone?,
  disproves: StepsBack?,
  shares_episode: Bool,
}

pub type Plot = List<Drawn> where it.size <= 12

// Makes a story that the server would accept. Its episodes' ids sort in the story's order.
pub fn story_of(plot: Plot) -> List<Fact> {
  var facts = List<Fact>(), episode_count = 0
  for i, drawn in plot {
    name: Text = "P{drawn.about}"
    face = if drawn.really == drawn.about { none } else { drawn.really.map(it => Text("P{it}")) }
    beliefs = facts.filter(it => it.names(name)).reversed()
    ticked = if drawn.disproves is some(n) { beliefs.get(n)?.id } else { none }
    told = fact(name, "{i}", really: face, disproves: [ticked].filter_map(it => it))
    if not drawn.shares_episode { episode_count += 1 }
    facts.push(Fact {
      ..told,
      text: wordings[drawn.wording],
      episode: Episode { ..told.episode, id: "{episode_count.zero_pad(2)}" },
    })
  }

  facts
}

// Whether a viewer who has seen only these two facts' episodes is given the first as true.
fn is_still_believed(facts: [Fact], belief: Fact, twist: Fact) -> Bool {
  seen = facts.filter(it => it.episode == belief.episode or it.episode == twist.episode)
  Knowledge(seen, disproofs.corrections(seen)).facts.any(it => it.id == belief.id)
}

// Whether the twist ticks or replaces this belief, a copy of it, or an unmasking of its two names.
fn is_disproved_by(facts: [Fact], belief: Fact, twist: Fact) -> Bool {
  earlier = facts[..facts.find(twist) else never]
  earlier.has(belief) and earlier.any(it => is_alike(it, belief) and twist.corrects(it))
}

fn is_alike(one: Fact, other: Fact) -> Bool {
  are_copies(one, other) or (one.really is not none and names_joined(one) == names_joined(other))
}

// Whether `other` says the same as `belief`, after something has disproved that.
fn is_fresh(facts: [Fact], other: Fact, belief: Fact) -> Bool {
  is_alike(other, belief)
    and facts[..(facts.find(other) else never) + 1].any(it => is_disproved_by(facts, belief, it))
}

test "a late episode brings back nothing that a twist overturns, unless the writer is warned" (
  plot: Plot,
) {
  facts = story_of(plot)
  for at, thread in threads_of(facts, _ => true) {
    overturned = thread.disproves + thread.loose_ends
    for kept in facts[..at].filter(it => is_still_believed(facts, it, thread.fact)) {
      // There's no warning if heeding it would cross out a fresh one too.
      if facts[..at].any(it => is_fresh(facts, it, kept) and not overturned.has(it)) { continue }
      if overturned.any(
        it => it.disproves.has(kept.id) or (is_alike(kept, it) and not is_fresh(facts, kept, it))
      ) {
        expect thread.loose_ends.has(kept)
      }
    }
  }
}

test "heeding the warnings crosses out no other fact that any viewer would keep" (plot: Plot) {
  facts = story_of(plot)
  for at, thread in threads_of(facts, _ => true) {
    var mended = copy facts
    mended[at].disproves.extend(thread.loose_ends.map(it => it.id))
    for it in facts[..at] {
      if is_disproved_by(mended, it, mended[at]) and is_still_believed(facts, it, thread.fact) {
        expect thread.loose_ends.has(it)
      }
    }
  }
}

test "the form names just what the saved fact will cross out" (plot: Plot) {
  facts = story_of(plot)
  for at, thread in threads_of(facts, _ => true) {
    Fact { about, really, disproves, .. } = thread.fact
    twist = Twist { about_id: about.id, face_id: really?.id, ticked: disproves }
    offered = facts[..at].filter(it => it.names(about.id))
    expect twist.crossed_out(offered, Ties(offered)) == thread.disproves
  }
}

test "each warning is true of a viewer who skips from the belief to the twist" (plot: Plot) {
  facts = story_of(plot)
  for thread in threads_of(facts, _ => true) {
    for belief in thread.loose_ends { expect is_still_believed(facts, belief, thread.fact) }
  }
}

test "a writer who ticks all that a warning names gets no new one" (plot: Plot) {
  facts = story_of(plot)
  for at, thread in threads_of(facts, _ => true) {
    var mended = copy facts
    mended[at].disproves.extend(thread.loose_ends.map(it => it.id))
    expect threads_of(mended, it => it.id == thread.fact.id)[0].loose_ends.is_empty()
  }
}

test "a face that has come back only falls if the first time that it was shown is ticked" {
  ticks_the_first = each(false, true)
  facts = story_told([
    fact("Shadow", "ada", really: "Ada"),
    fact("Shadow", "ben", really: "Ben"),
    fact("Shadow", "ada again", really: "Ada"),
    fact("Shadow", "ben lied", disproves: if ticks_the_first { ["ben", "ada"] } else { ["ben"] }),
  ])
  thread = threads_of(facts, _ => true)[3]
  expect thread.disproves.has(facts[2]) == ticks_the_first
  expect thread.loose_ends.has(facts[2]) == ticks_the_first
}

// Gives each fact an episode of its own.
fn story_told(facts: [Fact]) -> List<Fact> {
  facts.map(it => Fact { ..it, episode: Episode { ..it.episode, id: it.id } })
}
