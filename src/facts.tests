import test_tabs { css }
import server/scenarios
import /share/story { EpisodeDetails }
import ./account { signed_in }
import ./cast
import ./checklist
import ./episodes
import ./guide
import ./helpers/shows { Mystery }
import ./helpers/writing { add_character, add_episode, add_fact }
import ./main { play }

with scenarios

test "a writer is told why a fact makes no sense" {
  play(() => {
    writer = signed_in("admin")
    (first, second) = (add_episode(writer, 1, "First"), add_episode(writer, 2, "Second"))
    (pip, comet) = (add_character(writer, "Pip"), add_character(writer, "Comet"))
    belief = add_fact(writer, second, pip, "Can't fly.")
    expect add_fact(writer, first, pip, "Flies.", disproves: [belief]) fails e
      and e.message.contains("an earlier belief")
    expect add_fact(writer, second, comet, "Flies.", disproves: [belief]) fails e
      and e.message.contains("the same character")
    expect add_fact(writer, first, pip, "Unmasked!", really_id: pip) fails e
      and e.message.contains("someone else")
    expect add_fact(writer, first, pip, "Unmasked!", really_id: "gone") fails e
      and e.message == "That character has been removed."
    expect add_fact(writer, "gone", pip, "Flies.") fails e
      and e.message == "That episode has been removed."
    expect writer.send(Server.facts.in_episode(first)).is_empty()
  })
}

test "nothing that a twist rests on can be deleted, or moved after it" {
  play(() => {
    writer = signed_in("admin")
    (first, second, third) =
      (add_episode(writer, 1, "A"), add_episode(writer, 2, "B"), add_episode(writer, 3, "C"))
    pip = add_character(writer, "Pip")
    _ = add_fact(writer, second, pip, "Flies.", disproves: [
      add_fact(writer, first, pip, "Can't fly."),
    ])
    belief = copy writer.send(Server.facts.in_episode(first))[0].fact

    expect writer.send(Server.facts.delete(Seen.of(belief))) fails e
      and e.message.contains("A later fact disproves")
    expect writer.send(Server.cast.delete(Seen.of(belief.about))) fails e
      and e.message.contains("Delete their facts")
    expect writer.send(Server.episodes.delete(Seen.of(belief.episode))) fails e
      and e.message.contains("still reveals")

    moving = Edit.of(belief.details(), FactDetails { ..belief.details(), episode_id: third })
    expect writer.send(Server.facts.update(belief.id, moving)) fails e
      and e.message.contains("has to come before")
    was = belief.episode.details()
    renumbering = Edit.of(was, EpisodeDetails { ..was, number: 4 })
    expect writer.send(Server.episodes.update(first, renumbering)) fails e
      and e.message.contains("would put a belief after")
    expect writer.send(Server.facts.in_episode(first)).size == 1
  })
}

test "a replaced unmasking is a loose end of a twist that disproves only its replacement" {
  play(() => {
    show = Mystery()
    third = show.episode_ids[2]
    _ = add_fact(show.writer, third, show.shadow, "Isn't Ben.", disproves: [show.fact_in(2).id])
    expect show.writer.send(Server.facts.in_episode(third))[0].loose_ends == [show.fact_in(1)]
  })
}

test "a repeat of a disproved unmasking is a loose end, whichever way round it's put" {
  play(() => {
    writer = signed_in("admin")
    ids = [1, 2, 3, 4].map(number => add_episode(writer, number, "Part {number}"))
    (shadow, ada) = (add_character(writer, "Shadow"), add_character(writer, "Ada"))
    _ = add_fact(writer, ids[0], ada, "Wears the hood.", really_id: shadow)
    belief = add_fact(writer, ids[1], shadow, "It's Ada.", really_id: ada)
    _ = add_fact(writer, ids[2], shadow, "Still Ada.", really_id: ada)
    _ = add_fact(writer, ids[3], shadow, "Isn't Ada.", disproves: [belief])
    expect writer.send(Server.facts.in_episode(ids[3]))[0].loose_ends.map(it => it.text)
      == ["Wears the hood.", "Still Ada."]
  })
}

test "a belief is no loose end if nobody can see it and the twist without its correction" {
  play(() => {
    writer = signed_in("admin")
    (first, second) = (add_episode(writer, 1, "First"), add_episode(writer, 2, "Second"))
    pip = add_character(writer, "Pip")
    six = add_fact(writer, first, pip, "Is six.")
    seven = add_fact(writer, each(first, second), pip, "Is seven.", disproves: [six])
    _ = add_fact(writer, second, pip, "Is eight.", disproves: [seven])
    expect writer.send(Server.facts.about(pip))[2].loose_ends.is_empty()
  })
}

test "the lists don't warn of an unmasking whose tick would cross out a fresh one" {
  play(() => {
    show = Mystery.unwritten(5)
    _ = show.unmask(1, show.ada, show.shadow, "Wears the hood.")
    doubt = show.disprove(3, show.unmask(2, show.shadow, show.ada, "It's Ada."), "Isn't Ada.")
    _ = show.unmask(4, show.shadow, show.ada, "Ada after all.")

    // A new face crosses the fresh one out anyway.
    is_ben = each(false, true)
    face_id = if is_ben { show.ben } else { none }
    Mystery { writer, episode_ids, shadow, .. } = show
    _ = add_fact(writer, episode_ids[4], shadow, "Lied.", really_id: face_id, disproves: [doubt])
    warned = writer.send(Server.facts.in_episode(episode_ids[4]))[0].loose_ends
    expect warned.map(it => it.episode.number) == if is_ben { [1] } else { [] }
  })
}

// ## Through the page

test "writers see what each fact is tied to, and each episode's counts" with test_tabs {
  play(() => {
    writer = signed_in("admin")
    (first, second, third) = (
      add_episode(writer, 1, "First"),
      add_episode(writer, 2, "Second"),
      add_episode(writer, 3, "Third"),
    )
    (pip, comet) = (add_character(writer, "Pip"), add_character(writer, "Comet"))
    six = add_fact(writer, first, pip, "Is six.")
    seven = add_fact(writer, second, pip, "Is seven.", disproves: [six])
    _ = add_fact(writer, third, pip, "Is eight.", disproves: [seven])
    _ = add_fact(writer, third, comet, "The mask slips.", really_id: pip)

    tab = writer.open_tab("/writers/episodes")
    expect tab.texts(css("td")) == [
      "S1 E1", "First", "Already out", "1", "0", "0", "S1 E2", "Second", "Already out", "1", "1",
      "0", "S1 E3", "Third", "Already out", "2", "1", "1",
    ]
    tab.visit("/writers/cast/{pip}")
    expect tab.texts(css(".threads h3")) == ["Pip", "Pip", "Pip", "Comet is really Pip"]
    expect tab.texts(css(".threads small")) == [
      "Disproved in S1 E2",
      "Disproves “Is six.” (S1 E1)",
      "Disproved in S1 E3",
      "Disproves “Is seven.” (S1 E2)",
      "Viewers who skip ahead to this will still believe “Is six.” (S1 E1)",
    ]

    tab.visit("/writers/episodes/{second}")
    tab.click("Delete: Is seven.")
    tab.click("Delete")
    expect tab.has_text(css("body"), "A later fact disproves this one.")
    tab.visit("/writers/episodes/{third}")
    tab.click("Delete: Is eight.")
    tab.click("Delete")
    expect tab.texts(css(".threads p")) == ["The mask slips."]
  })
}

test "writers see the tie between two unmaskings on both, and once if it's ticked" with test_tabs {
  play(() => {
    show = Mystery()
    ticked: List<Text> = if each(false, true) { [show.fact_in(2).id] } else { [] }
    Mystery { writer, episode_ids, shadow, ada, .. } = show
    _ = add_fact(writer, episode_ids[2], shadow, "Ada again.", really_id: ada, disproves: ticked)

    // Skipping to the last leaves a viewer believing that it's Ada, which needs no warning.
    tab = writer.open_tab("/writers/cast/{shadow}")
    expect tab.texts(css(".threads small")) == [
      "Disproved in S1 E2",
      "Disproves “It's Ada.” (S1 E1, Shadow unmasked as Ada)",
      "Disproved in S1 E3",
      "Disproves “It's Ben.” (S1 E2, Shadow unmasked as Ben)",
    ]
    tab.visit("/writers/episodes/{episode_ids[1]}")
    expect tab.texts(css(".threads small"))
      == ["Disproves “It's Ada.” (S1 E1, Shadow unmasked as Ada)", "Disproved in S1 E3"]
    expect writer.send(Server.episodes.list()).map(it => it.twists) == [0, 1, 1]
  })
}

test "writers see the tie to a repeat on both facts, and are warned that it can be kept"
    with test_tabs {
  play(() => {
    show = Mystery.repeated(2)
    tab = show.writer.open_tab("/writers/cast/{show.shadow}")
    first = "“It's Ada.” (S1 E1, Shadow unmasked as Ada)"
    expect tab.texts(css(".threads small")) == [
      "Disproved in S1 E3",
      "Disproved in S1 E3",
      "Disproves {first}",
      "Disproves “Still Ada.” (S1 E2, Shadow unmasked as Ada)",
      "Viewers who skip ahead to this will still believe {first}",
    ]
  })
}

test "a writer enters a twist, and the whole chain behind it is ticked" with test_tabs {
  play(() => {
    writer = signed_in("admin")
    ids = [1, 2, 3, 4].map(number => add_episode(writer, number, "Part {number}"))
    (pip, comet) = (add_character(writer, "Pip"), add_character(writer, "Comet"))
    _ = add_fact(writer, ids[1], pip, "Is seven.", disproves: [
      add_fact(writer, ids[0], pip, "Is six."),
    ])
    _ = (add_fact(writer, ids[3], pip, "Moves away."), add_fact(writer, ids[0], comet, "Flies."))

    tab = writer.open_tab("/writers/episodes/{ids[2]}")
    tab.click("New fact")
    tab.type("What we learn", "Is eight.")
    tab.click("Add fact")
    expect tab.is_visible("Choose who this is about.")
    tab.type("About", "Pip")
    expect tab.texts(css(".beliefs label")) == ["S1 E1 Is six.", "S1 E2 Is seven."]
    tab.click("S1 E2 Is seven.")
    tab.click("Add fact")
    expect tab.texts(css(".threads small"))
      == ["Disproves “Is six.” (S1 E1)", "Disproves “Is seven.” (S1 E2)"]

    tab.click("Edit: Is eight.")
    expect tab.texts(css(".beliefs label")) == ["S1 E1 Is six.", "S1 E2 Is seven."]
    tab.type("About", "Comet")
    tab.click("Let that belief stand")
    tab.type("Unmasked as", "Pip")
    tab.click("Save")
    expect tab.texts(css(".threads h3")) == ["Comet is really Pip"]
    expect tab.count(css(".threads small")) == 0
  })
}

test "the form says which unmaskings this one will cross out, and saves no tick" with test_tabs {
  play(() => {
    show = Mystery()
    (ada, ben) =
      ("S1 E1 Shadow is really Ada: “It's Ada.”", "S1 E2 Shadow is really Ben: “It's Ben.”")
    _ = add_character(show.writer, "Cy")
    tab = show.writer.open_tab("/writers/cast/{show.shadow}")
    tab.click("New fact")
    tab.type("Revealed in", "S1 E3 · Part 3")
    tab.type("What we learn", "The hood falls.")
    expect tab.count(css(".replaced")) == 0
    tab.type("Unmasked as", "Ben")
    expect tab.texts(css(".replaced li")) == [ada]
    tab.type("Unmasked as", "Cy")
    expect tab.texts(css(".replaced li")) == [ada, ben]
    tab.type("Revealed in", "S1 E1 · Part 1")
    expect tab.texts(css(".replaced li")) == [ada]
    tab.click("Add fact")
    expect show.writer.send(Server.facts.beliefs(show.shadow)).map(it => it.disproves.size)
      == [0, 0, 0]

    tab.click("Edit: It's Ada.")
    expect tab.count(css(".replaced")) == 0
    tab.type("Revealed in", "S1 E2 · Part 2")
    expect tab.texts(css(".replaced li")) == ["S1 E1 Shadow is really Cy: “The hood falls.”", ben]
  })
}

test "the form says that a new face crosses out a repeat that's the other way round"
    with test_tabs {
  play(() => {
    show = Mystery.unwritten(3)
    _ = show.unmask(1, show.ada, show.shadow, "Wears the hood.")
    _ = show.unmask(2, show.shadow, show.ada, "It's Ada.")
    both: List<Text> = [
      "S1 E1 Ada is really Shadow: “Wears the hood.”",
      "S1 E2 Shadow is really Ada: “It's Ada.”",
    ]
    tab = show.writer.open_tab("/writers/cast/{show.shadow}")
    tab.click("New fact")
    tab.type("Revealed in", "S1 E3 · Part 3")
    tab.type("Unmasked as", "Ben")
    expect tab.texts(css(".beliefs label")) == both and tab.texts(css(".replaced li")) == both
    tab.click(both[1])
    expect tab.is_checked(both[0]) and tab.texts(css(".replaced li")) == both

    // The first has nothing to fall with until the second has been told.
    tab.click(both[0])
    tab.click(both[1])
    tab.type("Revealed in", "S1 E1 · Part 1")
    expect tab.count(css(".replaced")) == 0
  })
}

test "ticking an unmasking ticks the one it replaced, unless that face is coming back"
    with test_tabs {
  play(() => {
    show = Mystery()
    is_ada_again = each(false, true)
    tab = show.writer.open_tab("/writers/cast/{show.shadow}")
    tab.click("New fact")
    tab.type("Revealed in", "S1 E3 · Part 3")
    if is_ada_again { tab.type("Unmasked as", "Ada") }
    tab.click("S1 E2 Shadow is really Ben: “It's Ben.”")
    expect tab.is_checked("S1 E1 Shadow is really Ada: “It's Ada.”") == not is_ada_again
  })
}

test "ticking a belief ticks its repeats and all behind it, so no late episode brings one back"
    with test_tabs {
  play(() => {
    writer = signed_in("admin")
    ids = [1, 2, 3, 4, 5].map(number => add_episode(writer, number, "Part {number}"))
    (shadow, ada) = (add_character(writer, "Shadow"), add_character(writer, "Ada"))
    ghost = add_fact(writer, ids[0], shadow, "Is a ghost.")
    robot = add_fact(writer, ids[1], shadow, "Is a robot.", disproves: [ghost])
    _ = add_fact(writer, ids[2], shadow, "It's Ada.", really_id: ada, disproves: [robot])
    _ = add_fact(writer, ids[3], shadow, "Still Ada.", really_id: ada)

    tab = writer.open_tab("/writers/episodes/{ids[4]}")
    tab.click("New fact")
    tab.type("About", "Shadow")
    tab.type("What we learn", "Is three raccoons.")
    tab.click(
      each("S1 E3 Shadow is really Ada: “It's Ada.”", "S1 E4 Shadow is really Ada: “Still Ada.”")
    )
    tab.click("Add fact")
    for id in ids.reversed() {
      writer.send(Server.checklist.set_all_seen(ids, false))
      writer.send(Server.checklist.set_all_seen([ids[4], id], true))
      expect writer.send(Server.guide.entry(shadow)).known.facts.map(it => it.text)
        == ["Is three raccoons."]
    }
  })
}

test "the form doesn't tick an unmasking that was stated afresh later, but a writer may"
    with test_tabs {
  play(() => {
    show = Mystery.unwritten(4)
    _ = show.disprove(2, show.unmask(1, show.shadow, show.ada, "It's Ada."), "Isn't Ada.")
    _ = show.unmask(3, show.shadow, show.ada, "Ada after all.")
    tab = show.writer.open_tab("/writers/episodes/{show.episode_ids[3]}")
    tab.click("New fact")
    tab.type("About", "Shadow")
    tab.type("What we learn", "Had a double.")
    tab.click("S1 E2 Isn't Ada.")
    expect not tab.is_checked("S1 E1 Shadow is really Ada: “It's Ada.”")
    expect tab.count(css(".replaced")) == 0
    tab.click("Add fact")
    expect tab.texts(css(".threads small")) == ["Disproves “Isn't Ada.” (S1 E2)"]
    expect show.guide_after([1, 2, 3, 4]) == ["Ada+Shadow: E3, E4, ~E1 by E2, ~E2 by E4"]

    tab.click("Edit: Had a double.")
    tab.click("S1 E1 Shadow is really Ada: “It's Ada.”")
    expect not tab.is_checked("S1 E3 Shadow is really Ada: “Ada after all.”")
    expect tab.texts(css(".replaced li"))
      == ["S1 E1 Shadow is really Ada: “It's Ada.”", "S1 E3 Shadow is really Ada: “Ada after all.”"]
    tab.click("Save")
    expect show.guide_after([1, 2, 3, 4])
      == ["Ada: ~E1 by E2 E4, ~E3 by E4", "Shadow: E4, ~E1 by E2 E4, ~E2 by E4, ~E3 by E4"]
  })
}

test "a writer adds a fact from a character's page, and moves it to another episode"
    with test_tabs {
  play(() => {
    writer = signed_in("admin")
    _ = (add_episode(writer, 1, "First"), add_episode(writer, 2, "Second"))
    tab = writer.open_tab("/writers/cast/{add_character(writer, "Pip")}")
    tab.click("New fact")
    tab.type("Revealed in", "S1 E1 · First")
    tab.type("What we learn", "Is six.")
    tab.click("Add fact")
    tab.click("Edit: Is six.")
    tab.type("Revealed in", "S1 E2 · Second")
    tab.click("Save")
    expect tab.texts(css(".threads .source")) == ["S1 E2 · Second"]
  })
}

test "a stray click beside the form doesn't throw away the fact that's being typed" with test_tabs {
  play(() => {
    writer = signed_in("admin")
    tab = writer.open_tab("/writers/episodes/{add_episode(writer, 1, "First")}")
    tab.click("New fact")
    tab.type("What we learn", "Is six, and nearly seven.")
    tab.point_at(css("dialog"), -30.0, 30.0)
    tab.pointer_down()
    tab.pointer_up()
    expect tab.count(css("dialog textarea")) == 1
    tab.click("Keep editing")
    expect tab.value("What we learn") == "Is six, and nearly seven."
  })
}

test "the form's buttons stay in view, however much it will cross out" with test_tabs {
  play(() => {
    show = Mystery.unwritten(9)
    for number in 1..=8 { _ = show.unmask(number, show.shadow, show.ada, "It's Ada.") }
    tab = show.writer.open_tab("/writers/episodes/{show.episode_ids[8]}")
    _ = show.unmask(9, show.shadow, show.ben, "It's Ben.")
    tab.resize(each(1280, 390), 800)
    tab.reload()
    tab.click("Edit: It's Ben.")
    expect tab.count(css(".replaced li")) == 8
    (frame, save) = (tab.bounding_box(css("dialog")), tab.bounding_box("Save"))
    expect save.y + save.height <= min(frame.y + frame.height, 800.0)
  })
}
