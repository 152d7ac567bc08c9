// What's crossed out in a viewer's guide. The answers are worked out by hand, and
// late_episodes.tests has generated plots.
import calls { Seen }
import test_tabs { css }
import server/scenarios
import /share/story { FactDetails }
import ./account { joined }
import ./cards { Excerpt }
import ./checklist
import ./facts
import ./guide
import ./helpers/shows { Mystery, alone, loaded_show, show_with_a_copy }
import ./helpers/viewing { card_of, names_found, watch }
import ./helpers/writing { add_character, add_fact, episode_edit, rewrite }
import ./main { play }
import ./preview

with scenarios

// ## A ticked belief

test "a belief from an episode that's watched late arrives already crossed out" with test_tabs {
  play(() => {
    (show, ann) = (loaded_show(), joined("ann"))
    watch(ann, show, [:ball])
    tab = ann.open_tab("/characters/{show.character(:rusty)}")
    expect not tab.is_visible("Not true after all")

    watch(ann, show, [:blink])
    tab.reload()
    expect tab.texts(css(".facts p")) == ["Never so much as touched the lantern."]
    expect tab.texts(css(".crossed-out .source"))
      == ["It seemed so in S1 E1 · The Lighthouse Blinks", "Disproved in S2 E3 · The Barnacle Ball"]

    watch(ann, show, [:kites])
    tab.reload()
    expect tab.texts(css(".facts p")) == ["Never so much as touched the lantern."]
    expect tab.texts(css(".crossed-out s"))
      == ["Stole the lighthouse's lantern.", "Borrowed the lantern to read by."]
  })
}

test "a false unmasking only fools those who haven't seen it disproved" {
  play(() => {
    (show, ann, bo) = (loaded_show(), joined("ann"), joined("bo"))
    watch(ann, show, [:kites])
    watch(bo, show, [:clock, :kites])
    comet = Server.guide.entry(show.character(:comet))
    expect ann.send(comet).lead.name == "Juniper"
    expect bo.send(comet).lead.name == "Captain Comet" and bo.send(comet).aliases.is_empty()
  })
}

// ## Its copies

test "a copy of a disproved belief arrives crossed out" with test_tabs {
  play(() => {
    (show, ann) = (show_with_a_copy(), joined("ann"))
    watch(ann, show, [:parcel, :bay])
    watch(ann, show, [:kites])
    expect card_of(ann, "Bolt") == ([], 2, 1)
    expect ann.open_tab("/characters/{show.character(:bolt)}").texts(css(".crossed-out .source"))
      == [
        "It seemed so in S1 E2 · Special Delivery",
        "S1 E4 · The Great Kite Race",
        "Disproved in S2 E1 · The Bottom of the Bay",
      ]
    expect ann.send(Server.guide.search("family")).map(it => it.excerpt)
      == [Excerpt { text: alone, is_crossed_out: true }]
  })
}

test "a copy stands until the ticked one is seen, and writers are warned of that" with test_tabs {
  play(() => {
    (show, bo) = (show_with_a_copy(), joined("bo"))
    watch(bo, show, [:kites, :bay])
    expect card_of(bo, "Bolt") == ([], 2, 0)

    tab = show.writer.open_tab("/writers/episodes/{show.episode(:bay)}")
    expect tab.texts(css(".threads li:first-child small")) == [
      "Disproves “{alone}” (S1 E2)",
      "Disproves “{alone}” (S1 E4)",
      "Viewers who skip ahead to this will still believe “{alone}” (S1 E4)",
    ]
    tab.visit("/writers/episodes/{show.episode(:kites)}")
    expect tab.texts(css(".threads li:last-child small")) == ["Disproved in S2 E1"]
  })
}

test "a fact that's reworded is no longer a copy, and stands" with test_tabs {
  play(() => {
    (show, ann) = (show_with_a_copy(), joined("ann"))
    watch(ann, show, [:parcel, :kites, :bay])
    expect card_of(ann, "Bolt") == ([], 2, 1)

    tab = show.writer.open_tab("/writers/episodes/{show.episode(:kites)}")
    tab.click("Edit: {alone}")
    tab.type("What we learn", "Has no family at all")
    tab.click("Save")
    expect card_of(ann, "Bolt") == ([], 3, 1)
    tab.visit("/writers/episodes/{show.episode(:bay)}")
    expect tab.texts(css(".threads li:first-child small")) == ["Disproves “{alone}” (S1 E2)"]
  })
}

test "only what would share a line is a copy, in any alphabet" {
  play(() => {
    (show, ann) = (loaded_show(), joined("ann"))
    (writer, pip, comet) = (copy show.writer, show.character(:pip), show.character(:comet))
    for text in ["\u{a0}ЁЖ. ", "Е\u{308}ж.", "Еж.", "Ёж"] {
      _ = add_fact(writer, show.episode(:soup), comet, text)
    }

    _ = add_fact(writer, show.episode(:soup), pip, "Ёж.")
    _ = add_fact(writer, show.episode(:soup), comet, "Ёж.", really_id: pip)
    belief_id = add_fact(writer, show.episode(:soup), comet, "Ёж.")
    _ = add_fact(writer, show.episode(:fog), comet, "Has no spines.", disproves: [belief_id])
    watch(ann, show, [:soup, :fog])
    expect ann.send(Server.guide.recap(show.episode(:soup))).known.crossed_out
        .map(it => it.belief.text)
      == ["\u{a0}ЁЖ. ", "Е\u{308}ж.", "Ёж."]
  })
}

// ## A mask has one face

test "a false unmasking that's watched after the true one joins nobody" with test_tabs {
  play(() => {
    (show, ann) = (loaded_show(), joined("ann"))
    watch(ann, show, [:ladder])
    watch(ann, show, [:kites])
    tab = ann.open_tab("/")
    expect tab.texts(css(".cards h2")) == ["Juniper", "Pip Thistle", "Rusty"]
    expect tab.texts(css(".aliases")) == ["Also known as Captain Comet"]
    expect tab.texts(css(".cards small"))
      == ["1 fact · 1 crossed out", "2 facts · 1 crossed out", "1 fact"]
    expect names_found(tab, "cape") == ["Juniper", "Pip Thistle"]
    expect tab.count(css(".excerpt", text: "Not true: Hides the famous cape in a kite bag.")) == 2

    addresses: List<Text> = [
      "/characters/{show.character(:juniper)}",
      "/characters/{show.character(:pip)}",
      "/episodes/{show.episode(:kites)}",
    ]
    for address in addresses {
      tab.visit(address)
      expect tab.texts(css(".crossed-out h3")) == ["Captain Comet is really Juniper!"]
      expect tab.texts(css(".crossed-out .source")) == [
        "It seemed so in S1 E4 · The Great Kite Race",
        "Disproved in S2 E2 · A Very Long Ladder",
      ]
    }

    ann.send(Server.checklist.set_seen(show.episode(:ladder), false))
    tab.visit("/")
    expect tab.texts(css(".cards h2")) == ["Juniper", "Rusty"]
    expect tab.texts(css(".aliases")) == ["Also known as Captain Comet"]
    expect tab.texts(css(".cards small")) == ["2 facts", "1 fact"]
    expect names_found(tab, "Pip").is_empty()
  })
}

test "someone who's only met as a replaced face has nothing for certain" with test_tabs {
  play(() => {
    (show, ann) = (loaded_show(), joined("ann"))
    (moth, comet) = (add_character(show.writer, "Moth"), show.character(:comet))
    _ = add_fact(show.writer, show.episode(:soup), comet, "Has dusty wings.", really_id: moth)
    watch(ann, show, [:soup, :kites])
    tab = ann.open_tab("/")
    card: Text = "a[href='/characters/{moth}']"
    expect tab.texts(css("{card} small")) == ["0 facts · 1 crossed out"]
    expect tab.texts(css("{card} .excerpt")) == ["Not true: Has dusty wings."]
    expect card_of(ann, "Juniper") == (["Captain Comet"], 2, 1)

    tab.click(css(card))
    expect tab.is_visible("Nothing for certain, so far.")
    expect tab.texts(css(".crossed-out h3 s")) == ["Captain Comet is really Moth!"]
    expect tab.texts(css(".crossed-out .source")) == [
      "It seemed so in S1 E3 · Soup for a Stormy Day",
      "Disproved in S1 E4 · The Great Kite Race",
    ]
  })
}

test "each episode that disproves an unmasking is named once, ticked or not" {
  play(() => {
    (show, ann) = (loaded_show(), joined("ann"))
    watch(ann, show, [:kites, :clock, :ladder])
    comet = Server.guide.entry(show.character(:comet))
    before = ann.send(comet)
    [cape] = before.known.crossed_out else never
    expect cape.disproved_in.map(it => it.code()) == ["S1 E6", "S2 E2"]

    helmet = copy show.writer.send(Server.facts.in_episode(show.episode(:ladder)))[1].fact
    rewrite(show.writer, helmet, FactDetails { ..helmet.details(), disproves: [cape.belief.id] })
    expect ann.send(comet) == before
  })
}

test "a mask behind a mask crosses nothing out" {
  play(() => {
    (show, ann) = (loaded_show(), joined("ann"))
    watch(ann, show, [:bay, :dark])
    mayor = ann.send(Server.guide.entry(show.character(:mayor)))
    expect mayor.aliases.map(it => Text(it.name)) == ["Mister Whisper", "Madame Midnight"]
    expect mayor.known.facts.size == 3 and mayor.known.crossed_out.is_empty()
  })
}

test "a face that comes back is stated afresh, and only a seen one in between crosses out" {
  play(() => {
    show = Mystery()
    _ = add_fact(show.writer, show.episode_ids[2], show.shadow, "Ada again.", really_id: show.ada)
    expect show.guide_after([1, 3]) == ["Ada+Shadow: E1, E3"]
    expect show.guide_after([1, 2, 3]) == ["Ada+Shadow: E3, ~E1 by E2, ~E2 by E3", "Ben: ~E2 by E3"]
    expect show.writer.send(Server.preview.after("", 3)).entries
      == [show.ada, show.ben].map(id => show.writer.send(Server.guide.entry(id)))

    show.writer.send(Server.facts.delete(Seen.of(show.fact_in(2))))
    expect show.guide_after([1, 2, 3]) == ["Ada+Shadow: E1, E3"]
  })
}

test "a replaced unmasking doesn't return when its replacement is disproved" {
  play(() => {
    show = Mystery()
    _ = add_fact(show.writer, show.episode_ids[2], show.shadow, "Isn't Ben.", disproves: [
      show.fact_in(2).id,
    ])
    expect show.guide_after([1, 2, 3])
      == ["Ada: ~E1 by E2", "Ben: ~E2 by E3", "Shadow: E3, ~E1 by E2, ~E2 by E3"]
    expect show.guide_after([1, 3]) == ["Ada+Shadow: E1, E3"]
  })
}

test "the tie between two unmaskings follows them as they're renumbered, moved and edited" {
  play(() => {
    show = Mystery()
    _ = show.writer.send(episode_edit(show.fact_in(1).episode, number: 4))
    expect show.guide_after([1, 2]) == ["Ada+Shadow: E4, ~E2 by E4", "Ben: ~E2 by E4"]

    ben = show.fact_in(2)
    rewrite(show.writer, ben, FactDetails { ..ben.details(), episode_id: show.episode_ids[0] })
    expect show.guide_after([1, 2]) == ["Ada: ~E4 by E4", "Ben+Shadow: E4, ~E4 by E4"]

    ada = show.fact_in(1)
    rewrite(show.writer, ada, FactDetails { ..ada.details(), really_id: show.ben })
    expect show.guide_after([1, 2]) == ["Ben+Shadow: E4, E4"]
  })
}

// ## A repeated unmasking

test "a repeat of a disproved unmasking arrives crossed out, whichever of the two is ticked" {
  play(() => {
    ticked = each(1, 2)
    show = Mystery.repeated(ticked)
    expect show.guide_after([ticked, 3])
      == ["Ada: ~E{ticked} by E3", "Shadow: E3, ~E{ticked} by E3"]
    expect show.guide_after([1, 2, 3])
      == ["Ada: ~E1 by E3, ~E2 by E3", "Shadow: E3, ~E1 by E3, ~E2 by E3"]

    cards = show.writer.send(Server.guide.search(""))
    expect cards.map(it => (it.fact_count, it.crossed_out_count)) == [(0, 2), (1, 2)]
    recap = show.writer.send(Server.guide.recap(show.episode_ids[0])).known
    expect recap.facts.is_empty() and recap.crossed_out.map(it => it.belief.text) == ["It's Ada."]
    expect show.writer.send(Server.preview.after("", 3)).cards == cards
  })
}

test "a repeat stands until the ticked unmasking is seen, whatever that one says" {
  play(() => {
    show = Mystery.repeated(2)
    expect show.guide_after([1, 3]) == ["Ada+Shadow: E1, E3"]

    (entry, ticked) = (Server.guide.entry(show.shadow), show.fact_in(2))
    before = show.writer.send(entry)
    rewrite(show.writer, ticked, FactDetails { ..ticked.details(), really_id: show.ben })
    expect show.writer.send(entry) == before
  })
}

test "a repeat that isn't ticked can be deleted, or moved after the disproof, where it stands" {
  play(() => {
    show = Mystery.repeated(2)
    repeat = show.fact_in(1)
    if each(true, false) {
      show.writer.send(Server.facts.delete(Seen.of(repeat)))
      expect show.guide_after([1, 2, 3]) == ["Ada: ~E2 by E3", "Shadow: E3, ~E2 by E3"]
    } else {
      moved = FactDetails { ..repeat.details(), episode_id: show.episode_ids[2] }
      rewrite(show.writer, repeat, moved)
      expect show.guide_after([1, 2, 3]) == ["Ada+Shadow: E3, E3, ~E2 by E3"]
    }
  })
}

test "a new face crosses out a repeat that was entered the other way round" {
  play(() => {
    show = Mystery.unwritten(3)
    _ = show.unmask(1, show.ada, show.shadow, "Wears the hood.")
    _ = show.unmask(2, show.shadow, show.ada, "It's Ada.")
    _ = show.unmask(3, show.shadow, show.ben, "It's Ben.")
    expect show.guide_after([1, 2, 3])
      == ["Ada: ~E1 by E3, ~E2 by E3", "Ben+Shadow: E3, ~E1 by E3, ~E2 by E3"]
    expect show.guide_after([1, 3]) == ["Ben+Ada+Shadow: E1, E3"]
  })
}
