// A disproved belief's word-for-word copies. The answers are worked out by hand from the sample.
import test_tabs { css }
import server/scenarios
import ./account { joined }
import ./cards { Excerpt }
import ./guide
import ./helpers/shows { Show, loaded_show }
import ./helpers/viewing { card_of, watch }
import ./helpers/writing { add_fact, start_fact, ticks }
import ./main { play }

with scenarios

const alone = "Has no family at all."

// S1 E2 says this too, and S2 E1 has only that copy ticked.
fn show_with_a_copy() -> Show {
  show = loaded_show()
  _ = add_fact(show.writer, show.episode(:kites), show.character(:bolt), alone)
  show
}

test "a copy of a disproved belief arrives crossed out" with test_tabs {
  play(() => {
    (show, ann) = (show_with_a_copy(), joined("ann"))
    watch(ann, show, [:parcel, :bay])
    watch(ann, show, [:kites])
    expect card_of(ann, "Bolt") == ([], 2, 1)
    expect ann.open_tab("/characters/{show.character(:bolt)}").texts(css(".crossed-out .source"))
      == [
        "It seemed so in S1 E2 · Special Delivery",
        "S1 E4 · The Great Kite Race",
        "Disproved in S2 E1 · The Bottom of the Bay",
      ]
    expect ann.send(Server.guide.search("family")).map(it => it.excerpt)
      == [Excerpt { text: alone, is_crossed_out: true }]
  })
}

test "a copy stands until the ticked one is seen, and writers are warned of that" with test_tabs {
  play(() => {
    (show, bo) = (show_with_a_copy(), joined("bo"))
    watch(bo, show, [:kites, :bay])
    expect card_of(bo, "Bolt") == ([], 2, 0)

    tab = show.writer.open_tab("/writers/episodes/{show.episode(:bay)}")
    expect tab.texts(css(".threads li:first-child small")) == [
      "Disproves “{alone}” (S1 E2)",
      "Disproves “{alone}” (S1 E4)",
      "Viewers who skip ahead to this will still believe “{alone}” (S1 E4)",
    ]
    tab.visit("/writers/episodes/{show.episode(:kites)}")
    expect tab.texts(css(".threads li:last-child small")) == ["Disproved in S2 E1"]
  })
}

test "a later copy stands, and neither the form nor the lists ask to cross it out" with test_tabs {
  play(() => {
    (show, ann) = (show_with_a_copy(), joined("ann"))
    _ = add_fact(show.writer, show.episode(:ball), show.character(:bolt), alone.upper_ascii())
    watch(ann, show, [:parcel, :bay, :kites, :ball])
    expect card_of(ann, "Bolt") == ([], 3, 1)

    sisters = "Has forty-one sisters, who live in a shipwreck."
    tab = start_fact(show, :dark, "Bolt", "The sisters were cardboard.")
    tab.click("S2 E1 {sisters}")
    expect ticks(tab) == ["S2 E1 {sisters}"] and tab.count(css(".replaced")) == 0
    tab.click("Add fact")
    expect tab.texts(css(".threads li:last-child small")) == ["Disproves “{sisters}” (S2 E1)"]

    watch(ann, show, [:dark])
    expect card_of(ann, "Bolt") == ([], 3, 2)
    expect ann.send(Server.guide.entry(show.character(:bolt))).known.facts[1].text
      == alone.upper_ascii()
  })
}

test "the form ticks copies together, and says that an unticked one will still fall"
    with test_tabs {
  play(() => {
    both: List<Text> = ["S1 E2 {alone}", "S1 E4 {alone}"]
    clicked = each(0, 1)
    tab = start_fact(show_with_a_copy(), :fog, "Bolt", "Gets a letter.")
    tab.click(both[clicked])
    expect ticks(tab) == both
    tab.click(both[1 - clicked])
    expect ticks(tab) == [both[clicked]] and tab.texts(css(".replaced li")) == both
  })
}

test "unticking the copy that was clicked clears both" with test_tabs {
  play(() => {
    tab = start_fact(show_with_a_copy(), :fog, "Bolt", "Gets a letter.")
    clicked = each("S1 E2 {alone}", "S1 E4 {alone}")
    tab.click(clicked)
    tab.click(clicked)
    expect ticks(tab).is_empty() and tab.count(css(".replaced")) == 0
  })
}

test "only what would share a line is a copy, in any alphabet" {
  play(() => {
    (show, ann) = (loaded_show(), joined("ann"))
    (writer, pip, comet) = (copy show.writer, show.character(:pip), show.character(:comet))
    for text in ["\u{a0}ЁЖ. ", "Е\u{308}ж.", "Еж.", "Ёж"] {
      _ = add_fact(writer, show.episode(:soup), comet, text)
    }

    _ = add_fact(writer, show.episode(:soup), pip, "Ёж.")
    _ = add_fact(writer, show.episode(:soup), comet, "Ёж.", really_id: pip)
    belief_id = add_fact(writer, show.episode(:soup), comet, "Ёж.")
    _ = add_fact(writer, show.episode(:fog), comet, "Has no spines.", disproves: [belief_id])
    watch(ann, show, [:soup, :fog])
    expect ann.send(Server.guide.recap(show.episode(:soup))).known.crossed_out
        .map(it => it.belief.text)
      == ["\u{a0}ЁЖ. ", "Е\u{308}ж.", "Ёж."]
  })
}
