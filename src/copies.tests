// A disproved belief's word-for-word copies. The answers are worked out by hand from the sample.
import test_tabs { BrowserTab, css }
import server/scenarios { TestClient }
import ./account { joined }
import ./cards { Excerpt }
import ./checklist { watch }
import ./facts { add_fact }
import ./guide
import ./main { play }
import ./premieres { card_of }
import ./sample { Show, loaded_show }
import ./sample_show { Part }

with scenarios

const alone = "Has no family at all."

// S1 E2 says this too, and S2 E1 has only that copy ticked.
fn show_with_a_copy() -> Show {
  show = loaded_show()
  _ = add_fact(show.writer, show.episode(:kites), show.character(:bolt), alone)
  show
}

test "a copy of a disproved belief arrives crossed out" with test_tabs {
  play(() => {
    (show, ann) = (show_with_a_copy(), joined("ann"))
    watch(ann, show, [:parcel, :bay])
    watch(ann, show, [:kites])
    expect card_of(ann, "Bolt") == ([], 2, 1)
    expect ann.open_tab("/characters/{show.character(:bolt)}").texts(css(".crossed-out .source"))
      == [
        "It seemed so in S1 E2 · Special Delivery",
        "S1 E4 · The Great Kite Race",
        "Disproved in S2 E1 · The Bottom of the Bay",
      ]
    expect ann.send(Server.guide.search("family")).map(it => it.excerpt)
      == [Excerpt { text: alone, is_crossed_out: true }]
  })
}

test "a copy stands until the ticked one is seen, and writers are warned of that" with test_tabs {
  play(() => {
    (show, bo) = (show_with_a_copy(), joined("bo"))
    watch(bo, show, [:kites, :bay])
    expect card_of(bo, "Bolt") == ([], 2, 0)

    tab = show.writer.open_tab("/writers/episodes/{show.episode(:bay)}")
    expect tab.texts(css(".threads li:first-child small")) == [
      "Disproves “{alone}” (S1 E2)",
      "Disproves “{alone}” (S1 E4)",
      "Viewers who skip ahead to this will still believe “{alone}” (S1 E4)",
    ]
    tab.visit("/writers/episodes/{show.episode(:kites)}")
    expect tab.texts(css(".threads li:last-child small")) == ["Disproved in S2 E1"]
  })
}
