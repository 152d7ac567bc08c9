// The answers here are worked out by hand from sample_show.stet.
import calls { Edit, Seen }
import test_tabs { css }
import server/scenarios { anonymous, becomes_true }
import /share/story { EpisodeDetails, FactDetails }
import ./account { joined }
import ./cast
import ./checklist
import ./episodes
import ./facts
import ./helpers/shows { Mystery, loaded_show }
import ./helpers/viewing { names_found, watch }
import ./helpers/writing { add_fact, rewrite }
import ./main { play }
import ./orders
import ./preview

with scenarios

test "a guide starts empty, and has just those whom the viewer has met" with test_tabs {
  play(() => {
    (_, tab) = (loaded_show(), joined("ann").open_tab("/"))
    tab.click("Check off episodes")
    tab.click("S1 E2 Special Delivery")
    tab.click("S2 E1 The Bottom of the Bay")
    tab.click("My guide")
    expect tab.is_visible("2 episodes you've seen")
    expect tab.texts(css(".cards h2"))
      == ["Bolt", "Granny Puddle", "Juniper", "Madame Midnight", "Professor Hoot"]
    expect tab.texts(css(".cards small"))
      == ["2 facts · 1 crossed out", "1 fact", "1 fact", "1 fact", "1 fact"]
    expect tab.texts(css(".aliases")) == ["Also known as Mister Whisper"]
    expect tab.count(css(".cards .portrait")) == 6 and tab.count(css(".cards .creature-owl")) == 1
  })
}

test "two entries become one at the unmasking, and two again if it's unchecked" with test_tabs {
  play(() => {
    (show, ann) = (loaded_show(), joined("ann"))
    watch(ann, show, [:blink])
    tab = ann.open_tab("/characters/{show.character(:comet)}")
    expect tab.texts(css("h1")) == ["Captain Comet"] and not tab.screen().contains("Pip")

    watch(ann, show, [:ladder])
    expect becomes_true(15s, () => tab.texts(css("h1")) == ["Pip Thistle"])
    expect tab.texts(css(".facts h3"))
      == ["Pip Thistle", "Captain Comet", "Pip Thistle", "Captain Comet is really Pip Thistle!"]
    expect tab.texts(css(".crossed-out s")) == ["Is terrified of heights."]

    ann.send(Server.checklist.set_seen(show.episode(:ladder), false))
    expect becomes_true(15s, () => tab.texts(css("h1")) == ["Captain Comet"])
    expect not tab.screen().contains("Pip")
  })
}

test "a belief from an episode that's watched late arrives already crossed out" with test_tabs {
  play(() => {
    (show, ann) = (loaded_show(), joined("ann"))
    watch(ann, show, [:ball])
    tab = ann.open_tab("/characters/{show.character(:rusty)}")
    expect not tab.is_visible("Not true after all")

    watch(ann, show, [:blink])
    tab.reload()
    expect tab.texts(css(".facts p")) == ["Never so much as touched the lantern."]
    expect tab.texts(css(".crossed-out .source"))
      == ["It seemed so in S1 E1 · The Lighthouse Blinks", "Disproved in S2 E3 · The Barnacle Ball"]

    watch(ann, show, [:kites])
    tab.reload()
    expect tab.texts(css(".facts p")) == ["Never so much as touched the lantern."]
    expect tab.texts(css(".crossed-out s"))
      == ["Stole the lighthouse's lantern.", "Borrowed the lantern to read by."]
  })
}

test "a mask behind a mask is told in the story's order, however it was watched" with test_tabs {
  play(() => {
    (show, ann) = (loaded_show(), joined("ann"))
    watch(ann, show, [:dark, :bay, :fog])
    tab = ann.open_tab("/characters/{show.character(:whisper)}")
    expect tab.texts(css("h1")) == ["Mayor Marzipan"]
    expect tab.is_visible("Also known as Mister Whisper and Madame Midnight")
    expect tab.texts(css(".facts .source")) == [
      "S1 E5 · Fog on Toast",
      "S2 E1 · The Bottom of the Bay",
      "S2 E4 · Lights Out",
      "S2 E4 · Lights Out",
    ]
  })
}

test "a false unmasking only fools those who haven't seen it disproved" {
  play(() => {
    (show, ann, bo) = (loaded_show(), joined("ann"), joined("bo"))
    watch(ann, show, [:kites])
    watch(bo, show, [:clock, :kites])
    comet = Server.guide.entry(show.character(:comet))
    expect ann.send(comet).lead.name == "Juniper"
    expect bo.send(comet).lead.name == "Captain Comet" and bo.send(comet).aliases.is_empty()
  })
}

test "a link to someone whom the viewer hasn't met is like a link to nobody" with test_tabs {
  play(() => {
    (show, ann) = (loaded_show(), joined("ann"))
    watch(ann, show, [:blink])
    (unmet, nobody) =
      (ann.open_tab("/characters/{show.character(:whisper)}"), ann.open_tab("/characters/0"))
    expect unmet.is_visible("There's nobody like that in the episodes you've checked off.")
    expect unmet.texts(css("body")) == nobody.texts(css("body"))
    expect anonymous().send(Server.guide.entry(show.character(:pip))) fails e
      and e.kind is :signed_out
  })
}

test "an episode's recap opens once it's seen, and doesn't repeat what's disproved" with test_tabs {
  play(() => {
    (show, ann) = (loaded_show(), joined("ann"))
    tab = ann.open_tab("/episodes/{show.episode(:fog)}")
    expect tab.is_visible("No peeking! Check that episode off once you've seen it.")

    watch(ann, show, [:dark, :fog])
    tab.visit("/episodes")
    tab.click("What Fog on Toast revealed")
    expect tab.texts(css(".facts h3")) == ["Mister Whisper", "Professor Hoot"]
    expect tab.texts(css(".crossed-out s")) == ["Isn't afraid of anything."]
  })
}

test "a guide stays the same as unseen rows are deleted, orders change and others tick" {
  play(() => {
    (show, ann) = (Mystery(), joined("ann"))
    Mystery { writer, episode_ids, .. } = show
    ann.send(Server.checklist.set_seen(episode_ids[0], true))
    (search, entry) = (Server.guide.search(""), Server.guide.entry(show.shadow))
    before = (ann.send(search), ann.send(entry))
    expect before.1.lead.name == "Ada"

    joined("bo").send(Server.checklist.set_all_seen(episode_ids, true))
    writer.send(Server.orders.add("Peru"))
    peru = copy writer.send(Server.orders.list())[0].order.id
    writer.send(Server.orders.move(peru, episode_ids[1], episode_ids[0]))
    ann.send(Server.checklist.choose_order(peru))
    expect (ann.send(search), ann.send(entry)) == before

    twist = show.fact_in(2)
    writer.send(Server.facts.delete(Seen.of(twist)))
    writer.send(Server.episodes.delete(Seen.of(twist.episode)))
    writer.send(Server.cast.delete(Seen.of(twist.really else never)))
    expect (ann.send(search), ann.send(entry)) == before
  })
}

// ## A mask has one face

test "a false unmasking that's watched after the true one joins nobody" with test_tabs {
  play(() => {
    (show, ann) = (loaded_show(), joined("ann"))
    watch(ann, show, [:ladder])
    watch(ann, show, [:kites])
    tab = ann.open_tab("/")
    expect tab.texts(css(".cards h2")) == ["Juniper", "Pip Thistle", "Rusty"]
    expect tab.texts(css(".aliases")) == ["Also known as Captain Comet"]
    expect tab.texts(css(".cards small"))
      == ["1 fact · 1 crossed out", "2 facts · 1 crossed out", "1 fact"]
    expect names_found(tab, "cape") == ["Juniper", "Pip Thistle"]
    expect tab.count(css(".excerpt", text: "Not true: Hides the famous cape in a kite bag.")) == 2

    addresses: List<Text> = [
      "/characters/{show.character(:juniper)}",
      "/characters/{show.character(:pip)}",
      "/episodes/{show.episode(:kites)}",
    ]
    for address in addresses {
      tab.visit(address)
      expect tab.texts(css(".crossed-out h3")) == ["Captain Comet is really Juniper!"]
      expect tab.texts(css(".crossed-out .source")) == [
        "It seemed so in S1 E4 · The Great Kite Race",
        "Disproved in S2 E2 · A Very Long Ladder",
      ]
    }

    ann.send(Server.checklist.set_seen(show.episode(:ladder), false))
    tab.visit("/")
    expect tab.texts(css(".cards h2")) == ["Juniper", "Rusty"]
    expect tab.texts(css(".aliases")) == ["Also known as Captain Comet"]
    expect tab.texts(css(".cards small")) == ["2 facts", "1 fact"]
    expect names_found(tab, "Pip").is_empty()
  })
}

test "each episode that disproves an unmasking is named once, ticked or not" {
  play(() => {
    (show, ann) = (loaded_show(), joined("ann"))
    watch(ann, show, [:kites, :clock, :ladder])
    comet = Server.guide.entry(show.character(:comet))
    before = ann.send(comet)
    [cape] = before.known.crossed_out else never
    expect cape.disproved_in.map(it => it.code()) == ["S1 E6", "S2 E2"]

    helmet = copy show.writer.send(Server.facts.in_episode(show.episode(:ladder)))[1].fact
    rewrite(show.writer, helmet, FactDetails { ..helmet.details(), disproves: [cape.belief.id] })
    expect ann.send(comet) == before
  })
}

test "a mask behind a mask crosses nothing out" {
  play(() => {
    (show, ann) = (loaded_show(), joined("ann"))
    watch(ann, show, [:bay, :dark])
    mayor = ann.send(Server.guide.entry(show.character(:mayor)))
    expect mayor.aliases.map(it => Text(it.name)) == ["Mister Whisper", "Madame Midnight"]
    expect mayor.known.facts.size == 3 and mayor.known.crossed_out.is_empty()
  })
}

test "a face that comes back is stated afresh, and only a seen one in between crosses out" {
  play(() => {
    show = Mystery()
    _ = add_fact(show.writer, show.episode_ids[2], show.shadow, "Ada again.", really_id: show.ada)
    expect show.guide_after([1, 3]) == ["Ada+Shadow: E1, E3"]
    expect show.guide_after([1, 2, 3]) == ["Ada+Shadow: E3, ~E1 by E2, ~E2 by E3", "Ben: ~E2 by E3"]
    expect show.writer.send(Server.preview.after("", 3)).entries
      == [show.ada, show.ben].map(id => show.writer.send(Server.guide.entry(id)))

    show.writer.send(Server.facts.delete(Seen.of(show.fact_in(2))))
    expect show.guide_after([1, 2, 3]) == ["Ada+Shadow: E1, E3"]
  })
}

test "a replaced unmasking doesn't return when its replacement is disproved" {
  play(() => {
    show = Mystery()
    _ = add_fact(show.writer, show.episode_ids[2], show.shadow, "Isn't Ben.", disproves: [
      show.fact_in(2).id,
    ])
    expect show.guide_after([1, 2, 3])
      == ["Ada: ~E1 by E2", "Ben: ~E2 by E3", "Shadow: E3, ~E1 by E2, ~E2 by E3"]
    expect show.guide_after([1, 3]) == ["Ada+Shadow: E1, E3"]
  })
}

test "the tie between two unmaskings follows them as they're renumbered, moved and edited" {
  play(() => {
    show = Mystery()
    was = show.fact_in(1).episode.details()
    renumbering = Edit.of(was, EpisodeDetails { ..was, number: 4 })
    _ = show.writer.send(Server.episodes.update(show.episode_ids[0], renumbering))
    expect show.guide_after([1, 2]) == ["Ada+Shadow: E4, ~E2 by E4", "Ben: ~E2 by E4"]

    ben = show.fact_in(2)
    rewrite(show.writer, ben, FactDetails { ..ben.details(), episode_id: show.episode_ids[0] })
    expect show.guide_after([1, 2]) == ["Ada: ~E4 by E4", "Ben+Shadow: E4, ~E4 by E4"]

    ada = show.fact_in(1)
    rewrite(show.writer, ada, FactDetails { ..ada.details(), really_id: show.ben })
    expect show.guide_after([1, 2]) == ["Ben+Shadow: E4, E4"]
  })
}

// ## A repeated unmasking

test "a repeat of a disproved unmasking arrives crossed out, whichever of the two is ticked" {
  play(() => {
    ticked = each(1, 2)
    show = Mystery.repeated(ticked)
    expect show.guide_after([ticked, 3])
      == ["Ada: ~E{ticked} by E3", "Shadow: E3, ~E{ticked} by E3"]
    expect show.guide_after([1, 2, 3])
      == ["Ada: ~E1 by E3, ~E2 by E3", "Shadow: E3, ~E1 by E3, ~E2 by E3"]

    cards = show.writer.send(Server.guide.search(""))
    expect cards.map(it => (it.fact_count, it.crossed_out_count)) == [(0, 2), (1, 2)]
    recap = show.writer.send(Server.guide.recap(show.episode_ids[0])).known
    expect recap.facts.is_empty() and recap.crossed_out.map(it => it.belief.text) == ["It's Ada."]
    expect show.writer.send(Server.preview.after("", 3)).cards == cards
  })
}

test "a repeat stands until the ticked unmasking is seen, whatever that one says" {
  play(() => {
    show = Mystery.repeated(2)
    expect show.guide_after([1, 3]) == ["Ada+Shadow: E1, E3"]

    (entry, ticked) = (Server.guide.entry(show.shadow), show.fact_in(2))
    before = show.writer.send(entry)
    rewrite(show.writer, ticked, FactDetails { ..ticked.details(), really_id: show.ben })
    expect show.writer.send(entry) == before
  })
}

test "a repeat that isn't ticked can be deleted, or moved after the disproof, where it stands" {
  play(() => {
    show = Mystery.repeated(2)
    repeat = show.fact_in(1)
    if each(true, false) {
      show.writer.send(Server.facts.delete(Seen.of(repeat)))
      expect show.guide_after([1, 2, 3]) == ["Ada: ~E2 by E3", "Shadow: E3, ~E2 by E3"]
    } else {
      moved = FactDetails { ..repeat.details(), episode_id: show.episode_ids[2] }
      rewrite(show.writer, repeat, moved)
      expect show.guide_after([1, 2, 3]) == ["Ada+Shadow: E3, E3, ~E2 by E3"]
    }
  })
}

test "a new face crosses out a repeat that was entered the other way round" {
  play(() => {
    show = Mystery.unwritten(3)
    _ = show.unmask(1, show.ada, show.shadow, "Wears the hood.")
    _ = show.unmask(2, show.shadow, show.ada, "It's Ada.")
    _ = show.unmask(3, show.shadow, show.ben, "It's Ben.")
    expect show.guide_after([1, 2, 3])
      == ["Ada: ~E1 by E3, ~E2 by E3", "Ben+Shadow: E3, ~E1 by E3, ~E2 by E3"]
    expect show.guide_after([1, 3]) == ["Ben+Ada+Shadow: E1, E3"]
  })
}

// ## Searching

test "a search finds only what the viewer knows, with names first" with test_tabs {
  play(() => {
    (show, ann) = (loaded_show(), joined("ann"))
    watch(ann, show, [:blink, :clock])
    tab = ann.open_tab("/")
    expect names_found(tab, "JUNÍPER") == ["Juniper", "Captain Comet"]
    expect tab.texts(css("mark")) == ["Juniper", "Juniper"]
    expect names_found(tab, "pip comet").is_empty() and names_found(tab, "helmet").is_empty()
    expect tab.is_visible("Nothing in the episodes you've seen matches “helmet”.")

    watch(ann, show, [:ladder])
    expect names_found(tab, "pip comet") == ["Pip Thistle"]
    expect names_found(tab, "comet") == ["Pip Thistle", "Juniper"]
  })
}

test "a search never offers a disproved belief as fact" with test_tabs {
  play(() => {
    (show, ann) = (loaded_show(), joined("ann"))
    watch(ann, show, [:ball, :blink])
    tab = ann.open_tab("/")
    expect names_found(tab, "stole") == ["Rusty"]
    expect tab.texts(css(".excerpt")) == ["Not true: Stole the lighthouse's lantern."]
  })
}

test "a search finds a disproved unmasking by its two names, after the entry's own" with test_tabs {
  play(() => {
    (show, ann) = (loaded_show(), joined("ann"))
    watch(ann, show, [:ladder])
    tab = ann.open_tab("/")
    expect names_found(tab, "juniper").is_empty()

    watch(ann, show, [:kites])
    expect names_found(tab, "comet juniper") == ["Juniper", "Pip Thistle"]
    expect tab.count(css(".excerpt", text: "Not true: Hides the famous cape in a kite bag.")) == 2
    expect names_found(tab, "comet") == ["Pip Thistle", "Juniper"]
    expect names_found(tab, "pip") == ["Pip Thistle"]
    expect tab.texts(css(".aliases")) == ["Also known as Captain Comet"]
  })
}

test "punctuation in a search ends a word" with test_tabs {
  play(() => {
    (show, ann) = (loaded_show(), joined("ann"))
    ann.send(Server.checklist.set_all_seen(show.episode_ids, true))
    tab = ann.open_tab("/")
    for typed in ["Rusty?", "¿Rusty?", "Rusty？"] {
      expect names_found(tab, typed) == ["Rusty"]
      expect tab.texts(css("h2 mark")) == ["Rusty"]
    }

    expect names_found(tab, "Pip, Comet") == ["Pip Thistle"]
    expect names_found(tab, "“Captain Comet”") == ["Pip Thistle", "Juniper"]
    expect names_found(tab, `"Captain Comet"`) == ["Pip Thistle", "Juniper"]
    expect names_found(tab, "?").is_empty()
  })
}

test "a thin space ends a word, and a search of nothing else finds everyone" with test_tabs {
  play(() => {
    (show, ann) = (loaded_show(), joined("ann"))
    watch(ann, show, [:kites])
    tab = ann.open_tab("/")
    expect names_found(tab, "Rusty\u{2009}?") == ["Rusty"]
    expect names_found(tab, "\u{2009}") == ["Juniper", "Rusty"]
  })
}
