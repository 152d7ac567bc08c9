// The ties and warnings in the writers' lists.
import test_tabs { css }
import server/scenarios
import /share/story { Episode }
import ./account { signed_in }
import ./entries { Knowledge, Line }
import ./episodes
import ./facts
import ./helpers/plots { Plot, fact, story_of }
import ./helpers/rules { are_repeats, ticks_or_replaces }
import ./helpers/shows { Mystery }
import ./helpers/writing { add_character, add_episode, add_fact }
import ./main { play }

test "a replaced unmasking is a loose end of a twist that disproves only its replacement"
    with scenarios {
  play(() => {
    show = Mystery()
    third = show.episode_ids[2]
    _ = add_fact(show.writer, third, show.shadow, "Isn't Ben.", disproves: [show.fact_in(2).id])
    expect show.writer.send(Server.facts.in_episode(third))[0].loose_ends == [show.fact_in(1)]
  })
}

test "a repeat of a disproved unmasking is a loose end, whichever way round it's put"
    with scenarios {
  play(() => {
    writer = signed_in("admin")
    ids = [1, 2, 3, 4].map(number => add_episode(writer, number, "Part {number}"))
    (shadow, ada) = (add_character(writer, "Shadow"), add_character(writer, "Ada"))
    _ = add_fact(writer, ids[0], ada, "Wears the hood.", really_id: shadow)
    belief = add_fact(writer, ids[1], shadow, "It's Ada.", really_id: ada)
    _ = add_fact(writer, ids[2], shadow, "Still Ada.", really_id: ada)
    _ = add_fact(writer, ids[3], shadow, "Isn't Ada.", disproves: [belief])
    expect writer.send(Server.facts.in_episode(ids[3]))[0].loose_ends.map(it => it.text)
      == ["Wears the hood.", "Still Ada."]
  })
}

test "a belief is no loose end if nobody can see it and the twist without its correction"
    with scenarios {
  play(() => {
    writer = signed_in("admin")
    (first, second) = (add_episode(writer, 1, "First"), add_episode(writer, 2, "Second"))
    pip = add_character(writer, "Pip")
    six = add_fact(writer, first, pip, "Is six.")
    seven = add_fact(writer, each(first, second), pip, "Is seven.", disproves: [six])
    _ = add_fact(writer, second, pip, "Is eight.", disproves: [seven])
    expect writer.send(Server.facts.about(pip))[2].loose_ends.is_empty()
  })
}

test "the lists don't warn of an unmasking whose tick would cross out a fresh one" with scenarios {
  play(() => {
    show = Mystery.unwritten(5)
    _ = show.unmask(1, show.ada, show.shadow, "Wears the hood.")
    doubt = show.disprove(3, show.unmask(2, show.shadow, show.ada, "It's Ada."), "Isn't Ada.")
    _ = show.unmask(4, show.shadow, show.ada, "Ada after all.")

    // A new face crosses the fresh one out anyway.
    is_ben = each(false, true)
    face_id = if is_ben { show.ben } else { none }
    Mystery { writer, episode_ids, shadow, .. } = show
    _ = add_fact(writer, episode_ids[4], shadow, "Lied.", really_id: face_id, disproves: [doubt])
    warned = writer.send(Server.facts.in_episode(episode_ids[4]))[0].loose_ends
    expect warned.map(it => it.episode.number) == if is_ben { [1] } else { [] }
  })
}

test "writers see what each fact is tied to, and each episode's counts" with scenarios, test_tabs {
  play(() => {
    writer = signed_in("admin")
    (first, second, third) = (
      add_episode(writer, 1, "First"),
      add_episode(writer, 2, "Second"),
      add_episode(writer, 3, "Third"),
    )
    (pip, comet) = (add_character(writer, "Pip"), add_character(writer, "Comet"))
    six = add_fact(writer, first, pip, "Is six.")
    seven = add_fact(writer, second, pip, "Is seven.", disproves: [six])
    _ = add_fact(writer, third, pip, "Is eight.", disproves: [seven])
    _ = add_fact(writer, third, comet, "The mask slips.", really_id: pip)

    tab = writer.open_tab("/writers/episodes")
    expect tab.texts(css("td")) == [
      "S1 E1", "First", "Already out", "1", "0", "0", "S1 E2", "Second", "Already out", "1", "1",
      "0", "S1 E3", "Third", "Already out", "2", "1", "1",
    ]
    tab.visit("/writers/cast/{pip}")
    expect tab.texts(css(".threads h3")) == ["Pip", "Pip", "Pip", "Comet is really Pip"]
    expect tab.texts(css(".threads small")) == [
      "Disproved in S1 E2",
      "Disproves “Is six.” (S1 E1)",
      "Disproved in S1 E3",
      "Disproves “Is seven.” (S1 E2)",
      "Viewers who skip ahead to this will still believe “Is six.” (S1 E1)",
    ]

    tab.visit("/writers/episodes/{second}")
    tab.click("Delete: Is seven.")
    tab.click("Delete")
    expect tab.has_text(css("body"), "A later fact disproves this one.")
    tab.visit("/writers/episodes/{third}")
    tab.click("Delete: Is eight.")
    tab.click("Delete")
    expect tab.texts(css(".threads p")) == ["The mask slips."]
  })
}

test "writers see the tie between two unmaskings on both, and once if it's ticked"
    with scenarios, test_tabs {
  play(() => {
    show = Mystery()
    ticked: List<Text> = if each(false, true) { [show.fact_in(2).id] } else { [] }
    Mystery { writer, episode_ids, shadow, ada, .. } = show
    _ = add_fact(writer, episode_ids[2], shadow, "Ada again.", really_id: ada, disproves: ticked)

    // Skipping to the last leaves a viewer believing that it's Ada, which needs no warning.
    tab = writer.open_tab("/writers/cast/{shadow}")
    expect tab.texts(css(".threads small")) == [
      "Disproved in S1 E2",
      "Disproves “It's Ada.” (S1 E1, Shadow unmasked as Ada)",
      "Disproved in S1 E3",
      "Disproves “It's Ben.” (S1 E2, Shadow unmasked as Ben)",
    ]
    tab.visit("/writers/episodes/{episode_ids[1]}")
    expect tab.texts(css(".threads small"))
      == ["Disproves “It's Ada.” (S1 E1, Shadow unmasked as Ada)", "Disproved in S1 E3"]
    expect writer.send(Server.episodes.list()).map(it => it.twists) == [0, 1, 1]
  })
}

test "writers see the tie to a repeat on both facts, and are warned that it can be kept"
    with scenarios, test_tabs {
  play(() => {
    show = Mystery.repeated(2)
    tab = show.writer.open_tab("/writers/cast/{show.shadow}")
    first = "“It's Ada.” (S1 E1, Shadow unmasked as Ada)"
    expect tab.texts(css(".threads small")) == [
      "Disproved in S1 E3",
      "Disproved in S1 E3",
      "Disproves {first}",
      "Disproves “Still Ada.” (S1 E2, Shadow unmasked as Ada)",
      "Viewers who skip ahead to this will still believe {first}",
    ]
  })
}

// ## On any plot, judged by the guides that viewers would really get

// Whether a viewer who has seen only these two facts' episodes is given the first as true.
fn is_still_believed(facts: [Fact], belief: Fact, twist: Fact) -> Bool {
  seen = facts.filter(it => it.episode == belief.episode or it.episode == twist.episode)
  Knowledge(seen, disproofs.corrections(seen)).facts.any(it => it.id == belief.id)
}

// Whether the twist ticks or replaces this belief, or a repeat of it.
fn is_disproved_by(facts: [Fact], belief: Fact, twist: Fact) -> Bool {
  earlier = facts[..facts.find(twist) else never]
  earlier.has(belief)
    and earlier.any(it => are_repeats(Line(it), Line(belief)) and ticks_or_replaces(twist, it))
}

// Whether `other` says the same as `belief`, after something has disproved that.
fn is_fresh(facts: [Fact], other: Fact, belief: Fact) -> Bool {
  are_repeats(Line(other), Line(belief))
    and facts[..(facts.find(other) else never) + 1].any(it => is_disproved_by(facts, belief, it))
}

test "a late episode brings back nothing that a twist overturns, unless the writer is warned" (
  plot: Plot,
) {
  facts = story_of(plot)
  for at, thread in threads_of(facts, _ => true) {
    overturned = thread.disproves + thread.loose_ends
    for kept in facts[..at].filter(it => is_still_believed(facts, it, thread.fact)) {
      // There's no warning if heeding it would cross out a fresh one too.
      if facts[..at].any(it => is_fresh(facts, it, kept) and not overturned.has(it)) { continue }
      if overturned.any(
        it => it.disproves.has(kept.id)
          or (are_repeats(Line(kept), Line(it)) and not is_fresh(facts, kept, it))
      ) {
        expect thread.loose_ends.has(kept)
      }
    }
  }
}

test "heeding the warnings crosses out no other fact that any viewer would keep" (plot: Plot) {
  facts = story_of(plot)
  for at, thread in threads_of(facts, _ => true) {
    var mended = copy facts
    mended[at].disproves.extend(thread.loose_ends.map(it => it.id))
    for it in facts[..at] {
      if is_disproved_by(mended, it, mended[at]) and is_still_believed(facts, it, thread.fact) {
        expect thread.loose_ends.has(it)
      }
    }
  }
}

test "the form names just what the saved fact will cross out" (plot: Plot) {
  facts = story_of(plot)
  for at, thread in threads_of(facts, _ => true) {
    offered = facts[..at].filter(it => it.names(thread.fact.about.id))
    expect Ties(offered).crossed_out_by(thread.fact.twist(), offered) == thread.disproves
  }
}

test "each warning is true of a viewer who skips from the belief to the twist" (plot: Plot) {
  facts = story_of(plot)
  for thread in threads_of(facts, _ => true) {
    for belief in thread.loose_ends { expect is_still_believed(facts, belief, thread.fact) }
  }
}

test "a writer who ticks all that a warning names gets no new one" (plot: Plot) {
  facts = story_of(plot)
  for at, thread in threads_of(facts, _ => true) {
    var mended = copy facts
    mended[at].disproves.extend(thread.loose_ends.map(it => it.id))
    expect threads_of(mended, it => it.id == thread.fact.id)[0].loose_ends.is_empty()
  }
}

test "a face that has come back only falls if the first time that it was shown is ticked" {
  ticks_the_first = each(false, true)
  facts = story_told([
    fact("Shadow", "ada", really: "Ada"),
    fact("Shadow", "ben", really: "Ben"),
    fact("Shadow", "ada again", really: "Ada"),
    fact("Shadow", "ben lied", disproves: if ticks_the_first { ["ben", "ada"] } else { ["ben"] }),
  ])
  thread = threads_of(facts, _ => true)[3]
  expect thread.disproves.has(facts[2]) == ticks_the_first
  expect thread.loose_ends.has(facts[2]) == ticks_the_first
}

// Gives each fact an episode of its own.
fn story_told(facts: [Fact]) -> List<Fact> {
  facts.map(it => Fact { ..it, episode: Episode { ..it.episode, id: it.id } })
}
