// Drafts, and how they come out. Most scenes start from the sample, with a finale that's a draft.
import test_tabs { css }
import time
import server/scenarios { becomes_true, day, kill, move_clock, start, wait }
import /share/story { FactDetails }
import ./account { signed_in }
import ./checklist
import ./episodes
import ./facts
import ./guide
import ./helpers/shows { NextSeason, loaded_show }
import ./helpers/viewing { card_of, expect_hidden, listed_codes, open_tab_in }
import ./helpers/writing { add_episode, decline, episode_edit, set_premiere }
import ./main { play }

with scenarios

test "outside the writers' room, a draft looks like an episode that doesn't exist" with test_tabs {
  play(() => {
    NextSeason { show, writer, ann, bo, finale } = NextSeason()
    tab = ann.open_tab("/episodes")
    expect tab.count(css(".checklist li")) == 10 and tab.is_visible("10 of 10 episodes seen")
    expect not tab.received_text().contains(finale)
    expect ann.send(Server.guide.search("")).size == 7
    expect ann.send(Server.guide.search("Terror")).is_empty()
    for viewer in [ann, bo, writer] { expect_hidden(viewer, finale) }

    both: List<Text> = [show.episode(:blink), finale]
    expect bo.send(Server.checklist.catch_up(both)) fails e and e.kind is :not_found
    expect bo.send(Server.checklist.set_all_seen(both, true)) fails e and e.kind is :not_found
    expect not bo.send(Server.checklist.mine()).items.any(it => it.is_seen)
  })
}

test "an open checklist gains an episode at its premiere, even after a stop" with test_tabs {
  play(() => {
    NextSeason { writer, ann, finale, .. } = NextSeason()
    desk = writer.open_tab("/writers/episodes/{finale}")
    desk.click("Set premiere")
    desk.click("At a date and time")
    desk.type("Premiere", "2027-03-01T10:00")
    desk.click("Save")
    expect desk.count(css("dialog")) == 0

    (tab, before) = (ann.open_tab("/episodes"), ann.send(Server.guide.search("")))
    move_clock((time.parse("2027-03-01T09:58:55Z") else never) - Clock.now())
    wait(5s)
    expect tab.is_visible("10 of 10 episodes seen")
    is_stopped = each(false, true)
    if is_stopped { kill() }
    wait(1m)
    if is_stopped { start([]) }
    expect becomes_true(
      if is_stopped { 30s } else { 3s },
      () => tab.is_visible("10 of 11 episodes seen"),
    )
    expect tab.texts(css("li:has(.badge) strong")) == ["Rust Never Sleeps"]
    expect ann.send(Server.guide.search("")) == before

    wait(1s)
    tab.click("S3 E1 Rust Never Sleeps")
    expect card_of(ann, "Bolt") == (["Tin Terror"], 3, 1)
    expect card_of(ann, "Granny Puddle") == ([], 2, 2)
  })
}

test "whoever has checked off a withdrawn episode keeps it, until they uncheck it" {
  play(() => {
    NextSeason { writer, ann, bo, finale, .. } = NextSeason()
    (list, search, recap) =
      (Server.checklist.mine(), Server.guide.search(""), Server.guide.recap(finale))
    without = (ann.send(list), ann.send(search))
    writer.send(Server.premieres.release_now(Seen.of(writer.send(Server.episodes.one(finale)))))
    ann.send(Server.checklist.set_seen(finale, true))
    kept = (ann.send(list), ann.send(search), ann.send(recap))
    expect kept.0.items.count(it => it.is_seen) == 11

    set_premiere(writer, finale, each(Premiere.unset, Premiere.at(Clock.now() + day)))
    expect (ann.send(list), ann.send(search), ann.send(recap)) == kept
    expect ann.send(Server.checklist.catch_up([finale])).is_empty()
    expect_hidden(bo, finale)

    ann.send(Server.checklist.set_seen(finale, false))
    expect (ann.send(list), ann.send(search)) == without
    expect_hidden(ann, finale)
  })
}

test "a change has to be confirmed just if it releases or withdraws an episode at once" {
  play(() => {
    (writer, now) = (signed_in("admin"), Clock.now())
    choices: List<Premiere> = [:unset, :at(now + 1h), :at(now - 1h), :already_out]
    for from, was in choices {
      for to, premiere in choices {
        id = add_episode(writer, 1 + to, "Part", season: 1 + from, premiere: was)
        change = Server.premieres.set(id, Edit.of(was, premiere))
        if (from < 2) == (to < 2) {
          expect writer.send(change) == premiere
        } else {
          expect writer.send(change) fails e
            and e.code == if from < 2 { "release" } else { "withdrawal" }
          expect writer.send(Server.premieres.of(id))
            == Status { premiere: was, stage: if from < 2 { :draft } else { :out } }
        }
      }
    }
  })
}

test "an edit keeps the premiere, and so does releasing an episode that's out" {
  play(() => {
    (writer, premiere) = (signed_in("admin"), Premiere.at(Clock.now() + 1h))
    id = add_episode(writer, 1, "Pilot", premiere: premiere)
    _ = writer.send(episode_edit(writer.send(Server.episodes.one(id)), title: "Fog"))
    expect writer.send(Server.premieres.of(id)) == Status { premiere, stage: :draft }

    move_clock(2h)
    writer.send(Server.premieres.release_now(Seen.of(writer.send(Server.episodes.one(id)))))
    expect writer.send(Server.premieres.of(id)) == Status { premiere, stage: :out }
  })
}

test "the page asks before it releases or withdraws an episode" with test_tabs {
  play(() => {
    NextSeason { writer, bo, finale, .. } = NextSeason()
    tab = writer.open_tab("/writers/episodes/{finale}")
    expect tab.texts(css(".premiere span")) == ["Draft", "No premiere"]
    tab.click("Release now")
    tab.click("Cancel")
    expect listed_codes(bo).size == 10
    tab.click("Release now")
    tab.click("Release")
    expect listed_codes(bo).size == 11
    expect tab.texts(css(".premiere span")) == ["Premiered Mar 1, 2027, 9:00 AM"]

    tab.click("Change premiere")
    expect tab.value("Premiere") == "2027-03-01T09:00"
    tab.click("Save")
    expect tab.count(css("dialog")) == 0

    tab.click("Change premiere")
    tab.click("No premiere, so it's a draft")
    tab.click("Save")
    expect tab.screen().contains("keeps it, and will see your later edits too")
    decline(tab)
    expect listed_codes(bo).size == 11
    tab.click("Save")
    tab.click("Withdraw")
    expect tab.texts(css(".premiere span")) == ["Withdrawn", "No premiere"]
    expect listed_codes(bo).size == 10
  })
}

test "a premiere that passes while a save is on its way isn't postponed unasked" with test_tabs {
  play(() => {
    writer = signed_in("admin")
    id = add_episode(writer, 1, "Pilot", premiere: :at(Clock.now() + 10s))
    tab = writer.open_tab("/writers/episodes/{id}")
    tab.click("Change premiere")
    tab.type("Premiere", "2027-03-08T09:00")
    tab.set_network(:offline)
    tab.click("Save")
    wait(12s)
    tab.set_network(:ok)
    wait(15s)
    expect tab.is_visible("Withdraw this episode?") and listed_codes(writer) == ["S1 E1"]
  })
}

test "an episode that has no date stays out until a writer withdraws it" with test_tabs {
  play(() => {
    show = loaded_show()
    tab = show.writer.open_tab("/writers/episodes/{show.episode(:fog)}")
    expect tab.texts(css(".premiere span")) == ["Already out"]
    tab.click("Change premiere")
    tab.click("Save")
    expect tab.count(css("dialog")) == 0 and listed_codes(show.writer).size == 10

    tab.click("Change premiere")
    tab.click("No premiere, so it's a draft")
    tab.click("Save")
    tab.click("Withdraw")
    expect listed_codes(show.writer).size == 9
  })
}

test "a new episode's premiere is in its writer's time zone, and one that's past is confirmed"
    with test_tabs {
  play(() => {
    writer = signed_in("admin")
    tab = open_tab_in("Asia/Tokyo", writer, "/writers/episodes")
    tab.click("New episode")
    expect tab.is_visible("In your time zone, Asia/Tokyo.")
    tab.type("Title", "Pilot")
    tab.type("Premiere (leave blank to keep it a draft)", "2027-03-01T17:30")
    tab.click("Add episode")
    decline(tab)
    expect writer.send(Server.episodes.list()).is_empty()
    tab.click("Add episode")
    tab.click("Release")
    expect tab.texts(css(".premiere span")) == ["Premiered Mar 1, 2027, 5:30 PM"]
    id = copy writer.send(Server.episodes.list())[0].id
    expect writer.send(Server.premieres.of(id)).premiere
      == :at(time.parse("2027-03-01T08:30:00Z") else never)

    tab.click("Episodes")
    tab.click("New episode")
    tab.type("Title", "Fog")
    tab.type("Number", "1")
    tab.click("Add episode")
    expect tab.attribute("Number", "aria-invalid") == "true"
    tab.type("Number", "2")
    tab.click("Add episode")
    expect tab.texts(css(".premiere span")) == ["Draft", "No premiere"]
  })
}

test "the writers' room marks a draft until its premiere, and previews it" with test_tabs {
  play(() => {
    NextSeason { writer, finale, .. } = NextSeason()
    set_premiere(writer, finale, :at(time.parse("2027-03-01T10:00:00Z") else never))
    list = writer.open_tab("/writers/episodes")
    expect list.texts(css("tr:has(.badge) a")) == ["Rust Never Sleeps"]
    expect list.has_text(css("tr:has(.badge)"), "Draft Mar 1, 2027, 10:00 AM")

    orders = writer.open_tab("/writers/orders")
    expect orders.texts(css(".lineups li:has(.badge) .episode-code")) == ["S3 E1", "S3 E1", "S3 E1"]

    script = writer.open_tab("/writers/episodes/{finale}")
    expect script.texts(css(".premiere span")) == ["Draft", "Premieres Mar 1, 2027, 10:00 AM"]
    script.click("New fact")
    expect script.texts(css("option")).filter(it => it.contains("draft"))
      == ["S3 E1 (draft) · Rust Never Sleeps"]

    preview = writer.open_tab("/writers/preview?count=10")
    expect not preview.screen().contains("draft")
    preview.type("Episodes watched", "11")
    wait(1s)
    expect preview.is_visible("This includes a draft: S3 E1")
    expect preview.has_text("Open Bolt", "Also known as Tin Terror")

    move_clock(1h)
    wait(5s)
    for tab in [list, orders, script, preview] {
      expect not tab.screen().lower_ascii().contains("draft")
    }
  })
}

test "the page asks before it moves a fact from a draft into an episode that's out" with test_tabs {
  play(() => {
    NextSeason { show, writer, ann, finale, .. } = NextSeason()
    on_page = each("episodes/{finale}", "cast/{show.character(:bolt)}")
    tab = writer.open_tab("/writers/{on_page}")
    tab.click("Edit: The visor lifts.")
    tab.type("Revealed in", "S2 E4 · Lights Out")
    tab.click("Save")
    expect tab.is_visible("Move this fact out of a draft?")
    decline(tab)
    expect writer.send(Server.facts.in_episode(finale)).size == 2
    expect card_of(ann, "Bolt") == ([], 2, 1)

    tab.click("Save")
    tab.click("Move it")
    expect tab.count(css("dialog")) == 0
    expect card_of(ann, "Bolt") == (["Tin Terror"], 3, 1) and listed_codes(ann).size == 10
  })
}

test "no other move of a fact has to be confirmed" {
  play(() => {
    NextSeason { show, writer, finale, .. } = NextSeason()
    sequel = add_episode(writer, 2, "Sequel", season: 3, premiere: :unset)
    fact = copy writer.send(Server.facts.in_episode(show.episode(:fog)))[0].fact
    var was = fact.details()
    for episode_id in [show.episode(:dark), finale, finale, sequel] {
      moving = Edit.of(was, FactDetails { ..was, episode_id })
      was = writer.send(Server.facts.update(fact.id, moving))
    }

    expect writer.send(Server.facts.in_episode(sequel)).size == 1
  })
}
