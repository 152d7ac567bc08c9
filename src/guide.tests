// The answers here are worked out by hand from sample_show.stet.
import calls { Seen }
import test_tabs { css }
import server/scenarios { anonymous, becomes_true }
import ./account { joined }
import ./cast
import ./checklist
import ./episodes
import ./facts
import ./helpers/shows { Mystery, loaded_show }
import ./helpers/viewing { watch }
import ./main { play }
import ./orders

with scenarios

test "a guide starts empty, and has just those whom the viewer has met" with test_tabs {
  play(() => {
    (_, tab) = (loaded_show(), joined("ann").open_tab("/"))
    tab.click("Check off episodes")
    tab.click("S1 E2 Special Delivery")
    tab.click("S2 E1 The Bottom of the Bay")
    tab.click("My guide")
    expect tab.is_visible("2 episodes you've seen")
    expect tab.texts(css(".cards h2"))
      == ["Bolt", "Granny Puddle", "Juniper", "Madame Midnight", "Professor Hoot"]
    expect tab.texts(css(".cards small"))
      == ["2 facts · 1 crossed out", "1 fact", "1 fact", "1 fact", "1 fact"]
    expect tab.texts(css(".aliases")) == ["Also known as Mister Whisper"]
    expect tab.count(css(".cards .portrait")) == 6 and tab.count(css(".cards .creature-owl")) == 1
  })
}

test "two entries become one at the unmasking, and two again if it's unchecked" with test_tabs {
  play(() => {
    (show, ann) = (loaded_show(), joined("ann"))
    watch(ann, show, [:blink])
    tab = ann.open_tab("/characters/{show.character(:comet)}")
    expect tab.texts(css("h1")) == ["Captain Comet"] and not tab.screen().contains("Pip")

    watch(ann, show, [:ladder])
    expect becomes_true(15s, () => tab.texts(css("h1")) == ["Pip Thistle"])
    expect tab.texts(css(".facts h3"))
      == ["Pip Thistle", "Captain Comet", "Pip Thistle", "Captain Comet is really Pip Thistle!"]
    expect tab.texts(css(".crossed-out s")) == ["Is terrified of heights."]

    ann.send(Server.checklist.set_seen(show.episode(:ladder), false))
    expect becomes_true(15s, () => tab.texts(css("h1")) == ["Captain Comet"])
    expect not tab.screen().contains("Pip")
  })
}

test "a mask behind a mask is told in the story's order, however it was watched" with test_tabs {
  play(() => {
    (show, ann) = (loaded_show(), joined("ann"))
    watch(ann, show, [:dark, :bay, :fog])
    tab = ann.open_tab("/characters/{show.character(:whisper)}")
    expect tab.texts(css("h1")) == ["Mayor Marzipan"]
    expect tab.is_visible("Also known as Mister Whisper and Madame Midnight")
    expect tab.texts(css(".facts .source")) == [
      "S1 E5 · Fog on Toast",
      "S2 E1 · The Bottom of the Bay",
      "S2 E4 · Lights Out",
      "S2 E4 · Lights Out",
    ]
  })
}

test "a link to someone whom the viewer hasn't met is like a link to nobody" with test_tabs {
  play(() => {
    (show, ann) = (loaded_show(), joined("ann"))
    watch(ann, show, [:blink])
    (unmet, nobody) =
      (ann.open_tab("/characters/{show.character(:whisper)}"), ann.open_tab("/characters/0"))
    expect unmet.is_visible("There's nobody like that in the episodes you've checked off.")
    expect unmet.texts(css("body")) == nobody.texts(css("body"))
    expect anonymous().send(Server.guide.entry(show.character(:pip))) fails e
      and e.kind is :signed_out
  })
}

test "an episode's recap opens once it's seen, and doesn't repeat what's disproved" with test_tabs {
  play(() => {
    (show, ann) = (loaded_show(), joined("ann"))
    tab = ann.open_tab("/episodes/{show.episode(:fog)}")
    expect tab.is_visible("No peeking! Check that episode off once you've seen it.")

    watch(ann, show, [:dark, :fog])
    tab.visit("/episodes")
    tab.click("What Fog on Toast revealed")
    expect tab.texts(css(".facts h3")) == ["Mister Whisper", "Professor Hoot"]
    expect tab.texts(css(".crossed-out s")) == ["Isn't afraid of anything."]
  })
}

test "a guide stays the same as unseen rows are deleted, orders change and others watch" {
  play(() => {
    (show, ann) = (Mystery(), joined("ann"))
    Mystery { writer, episode_ids, .. } = show
    ann.send(Server.checklist.set_seen(episode_ids[0], true))
    (search, entry) = (Server.guide.search(""), Server.guide.entry(show.shadow))
    before = (ann.send(search), ann.send(entry))
    expect before.1.lead.name == "Ada"

    joined("bo").send(Server.checklist.set_all_seen(episode_ids, true))
    writer.send(Server.orders.add("Peru"))
    peru = copy writer.send(Server.orders.list())[0].order.id
    writer.send(Server.orders.move(peru, episode_ids[1], episode_ids[0]))
    ann.send(Server.checklist.choose_order(peru))
    expect (ann.send(search), ann.send(entry)) == before

    twist = show.fact_in(2)
    writer.send(Server.facts.delete(Seen.of(twist)))
    writer.send(Server.episodes.delete(Seen.of(twist.episode)))
    writer.send(Server.cast.delete(Seen.of(twist.really else never)))
    expect (ann.send(search), ann.send(entry)) == before
  })
}
