// How copies share a line in an entry. The answers are worked out by hand from sample_show.stet.
import calls { Seen }
import test_tabs { BrowserTab, css }
import server/scenarios { TestClient, becomes_true, wait }
import ./account { joined }
import ./cards
import ./checklist
import ./entries { build }
import ./facts
import ./guide
import ./helpers/plots { Plot, story_of }
import ./helpers/rules { said_once }
import ./helpers/shows { Show, alone, loaded_show }
import ./helpers/viewing { watch }
import ./helpers/writing { add_fact }
import ./main { play }
import ./preview
import ./sample_show { Part, Who }

with scenarios

const lighthouse = "Keeps the lighthouse, and sleeps through most of it."
const fog_machine = "Invented a machine that slices fog."

// The sample, and Ann, who has seen all of it.
fn watched_show() -> (Show, TestClient) {
  (show, ann) = (loaded_show(), joined("ann"))
  watch(ann, show, Part.all)
  (show, ann)
}

fn tell(show: Show, who: Who, text: Str, parts: [Part], really: Who? = none) {
  for part in parts {
    face_id = really.map(it => show.character(it))
    _ = add_fact(show.writer, show.episode(part), show.character(who), text, really_id: face_id)
  }
}

fn open_entry(viewer: TestClient, show: Show, who: Who) -> BrowserTab {
  viewer.open_tab("/characters/{show.character(who)}")
}

// The episodes under the nth line of a list, without their titles.
fn sources(tab: BrowserTab, n: Int, list: Str = "facts") -> List<Text> {
  tab.texts(css(".{list} li:nth-child({n}) .source")).map(it => Text(it.cut_text(" · ").0))
}

fn counts_on_card(viewer: TestClient, show: Show, who: Who) -> List<Text> {
  viewer.open_tab("/").texts(css(".cards a[href='/characters/{show.character(who)}'] small"))
}

test "a fact that three episodes show is one line, and counts once" with test_tabs {
  play(() => {
    (show, ann) = watched_show()
    tell(show, :hoot, lighthouse, [:ball, :clock])
    tab = open_entry(ann, show, :hoot)
    expect tab.texts(css(".facts p")) == [lighthouse, fog_machine]
    expect sources(tab, 1) == ["S1 E2", "S1 E6", "S2 E3"] and sources(tab, 2) == ["S1 E5"]
    expect counts_on_card(ann, show, :hoot) == ["2 facts"]

    tab.click("S1 E6 · Thirteen O'Clock")
    expect tab.texts(css("h1")) == ["Thirteen O'Clock"]
    expect tab.texts(css(".facts p"))[2] == lighthouse and sources(tab, 3) == ["S1 E6"]

    tab.visit("/")
    tab.type("Search your guide", "sleeps")
    wait(1s)
    expect tab.texts(css(".cards h2")) == ["Professor Hoot"]
  })
}

test "the preview has the viewer's lines, and the writers' page has every copy" with test_tabs {
  play(() => {
    (show, ann) = watched_show()
    tell(show, :hoot, lighthouse, [:clock, :ball])
    tab = show.writer.open_tab("/writers/preview?count=10")
    expect tab.texts(css("[aria-label='Open Professor Hoot'] small")) == ["2 facts"]
    tab.click("Open Professor Hoot")
    expect tab.texts(css(".facts p")) == [lighthouse, fog_machine]
    expect sources(tab, 1) == ["S1 E2", "S1 E6", "S2 E3"] and sources(tab, 2) == ["S1 E5"]
    expect tab.count(css(".source[href]")) == 0
    expect show.writer.send(Server.preview.after("", 10)).cards == ann.send(Server.guide.search(""))

    tab.visit("/writers/cast/{show.character(:hoot)}")
    expect tab.texts(css(".threads > li > div > p"))
      == [lighthouse, fog_machine, lighthouse, lighthouse]
  })
}

test "a line shows three episodes, and opens the rest in place" with test_tabs {
  play(() => {
    (show, ann) = watched_show()
    tell(show, :hoot, lighthouse, [:clock, :ball, :clock])
    tab = open_entry(ann, show, :hoot)
    expect sources(tab, 1) == ["S1 E2", "S1 E6", "S2 E3"] and tab.count(css(".facts button")) == 0

    tell(show, :hoot, lighthouse.upper_ascii(), [:bay])
    tell(show, :hoot, lighthouse, [:dark])
    tab.reload()
    expect tab.texts(css(".facts p")) == [lighthouse, fog_machine]
    expect sources(tab, 1) == ["S1 E2", "S1 E6", "S2 E1"]
    expect counts_on_card(ann, show, :hoot) == ["2 facts"]

    tab.click("and 2 more")
    all_five: List<Text> = ["S1 E2", "S1 E6", "S2 E1", "S2 E3", "S2 E4"]
    expect sources(tab, 1) == all_five and tab.count(css(".facts button")) == 0
    expect tab.is_focused(css(".more-sources"))

    // The list stays open as the entry changes round it.
    tell(show, :hoot, "Keeps the lighthouse.", [:soup])
    lines: List<Text> = [lighthouse, "Keeps the lighthouse.", fog_machine]
    expect becomes_true(15s, () => tab.texts(css(".facts p")) == lines)
    expect sources(tab, 1) == all_five and counts_on_card(ann, show, :hoot) == ["3 facts"]

    tab.click("S2 E4 · Lights Out")
    expect tab.texts(css("h1")) == ["Lights Out"]
  })
}

test "a crossed-out line folds its episodes too, but never its disproofs" with test_tabs {
  play(() => {
    (show, ann) = watched_show()
    bolt = show.character(:bolt)
    for part in [Part.soup, :kites, :fog] {
      copy_id = add_fact(show.writer, show.episode(part), bolt, alone)
      _ = add_fact(show.writer, show.episode(part), bolt, "Gets a letter.", disproves: [copy_id])
    }

    is_preview = each(false, true)
    tab = if is_preview {
      show.writer.open_tab("/writers/preview?count=10")
    } else {
      open_entry(ann, show, :bolt)
    }

    if is_preview { tab.click("Open Bolt") }

    seemed: List<Text> = ["It seemed so in S1 E2", "S1 E3", "S1 E4"]
    disproved = ["S1 E3", "S1 E4", "S1 E5", "S2 E1"].map(it => Text("Disproved in {it}"))
    expect sources(tab, 1, list: "crossed-out") == seemed + disproved
    tab.click("and 1 more")
    expect sources(tab, 1, list: "crossed-out") == seemed + ["S1 E5"] + disproved
    expect (tab.count(css(".source[href]")) == 0) == is_preview
  })
}

test "a line moves to the next copy's place when the first is deleted or unseen" with test_tabs {
  play(() => {
    (show, ann) = watched_show()
    tell(show, :hoot, lighthouse, [:clock, :ball])
    if each(true, false) {
      first = copy show.writer.send(Server.facts.about(show.character(:hoot)))[0].fact
      show.writer.send(Server.facts.delete(Seen.of(first)))
    } else {
      ann.send(Server.checklist.set_seen(show.episode(:parcel), false))
    }

    tab = open_entry(ann, show, :hoot)
    expect tab.texts(css(".facts p")) == [fog_machine, lighthouse]
    expect sources(tab, 2) == ["S1 E6", "S2 E3"]
    expect counts_on_card(ann, show, :hoot) == ["2 facts"]
  })
}

test "the same words about two names of a joined entry are a line for each" with test_tabs {
  play(() => {
    (show, ann) = watched_show()
    tell(show, :pip, "Whistles badly.", [:soup])
    tell(show, :comet, "Whistles badly.", [:fog])
    expect open_entry(ann, show, :pip).count(css(".facts p", text: "Whistles badly.")) == 2
    expect counts_on_card(ann, show, :pip) == ["7 facts · 2 crossed out"]
  })
}

test "an unmasking's copies are one line, and its words without it are another" with test_tabs {
  play(() => {
    (show, ann) = watched_show()
    helmet = "The helmet comes off at the very top of the lighthouse."
    tell(show, :comet, helmet, [:ball], really: :pip)
    tab = open_entry(ann, show, :pip)
    expect tab.texts(css(".facts h3"))[4..] == ["Captain Comet is really Pip Thistle!"]
    expect sources(tab, 5) == ["S2 E2", "S2 E3"]
    expect counts_on_card(ann, show, :pip) == ["5 facts · 2 crossed out"]

    tell(show, :comet, helmet, [:dark])
    tab.reload()
    expect tab.texts(css(".facts p"))[4..] == [helmet, helmet]
    expect sources(tab, 5) == ["S2 E2", "S2 E3"] and sources(tab, 6) == ["S2 E4"]
    expect counts_on_card(ann, show, :pip) == ["6 facts · 2 crossed out"]
  })
}

test "crossed-out copies share a line, but not with one that's stated afresh" with test_tabs {
  play(() => {
    (show, ann) = watched_show()
    bolt = show.character(:bolt)
    copy_id = add_fact(show.writer, show.episode(:ball), bolt, alone)
    tab = open_entry(ann, show, :bolt)
    expect tab.texts(css(".facts p"))[2] == alone and sources(tab, 3) == ["S2 E3"]
    expect sources(tab, 1, list: "crossed-out") == ["It seemed so in S1 E2", "Disproved in S2 E1"]

    _ = add_fact(show.writer, show.episode(:dark), bolt, "Gets a letter.", disproves: [copy_id])
    tab.reload()
    expect tab.texts(css(".crossed-out s")) == [alone]
    expect sources(tab, 1, list: "crossed-out")
      == ["It seemed so in S1 E2", "S2 E3", "Disproved in S2 E1", "Disproved in S2 E4"]
    expect counts_on_card(ann, show, :bolt) == ["3 facts · 1 crossed out"]
  })
}

test "a line's disproofs are in the story's order, whichever copy fell first" with test_tabs {
  play(() => {
    (show, ann) = watched_show()
    bolt = show.character(:bolt)
    copy_id = add_fact(show.writer, show.episode(:kites), bolt, alone)
    _ = add_fact(show.writer, show.episode(:fog), bolt, "Gets a letter.", disproves: [copy_id])
    expect sources(open_entry(ann, show, :bolt), 1, list: "crossed-out")
      == ["It seemed so in S1 E2", "S1 E4", "Disproved in S1 E5", "Disproved in S2 E1"]
  })
}

test "a recap has each copy, even two in one episode" {
  play(() => {
    (show, ann) = watched_show()
    tell(show, :hoot, fog_machine, [:fog])
    recap = ann.send(Server.guide.recap(show.episode(:fog)))
    expect recap.known.facts.count(it => it.text == fog_machine) == 2
  })
}

// These two are the same name, but a search drops the small iota as it does an accent.
test "a search finds a copy by its own wording, even if its line has another" {
  play(() => {
    (show, ann) = watched_show()
    tell(show, :hoot, "ᾠδή", [:blink])
    tell(show, :hoot, "ὨΙΔΉ", [:soup])
    found = ann.send(Server.guide.search(each("ωδη", "ωιδη")))
    expect found.map(it => (Text(it.lead.name), it.fact_count)) == [("Professor Hoot", 3)]
  })
}

// ## On any plot

type Wording = Int where 0 <= it <= 3
const wordings: List<Text> = ["Hums.", " HUMS. ", "hums.", "Hums"]

test "any plot's entries and cards have the model's lines" (plot: Plot, drawn: List<Wording>) {
  var story = story_of(plot)
  for i, edit it in story {
    it.text = wordings[drawn.get(i) else 0]
    n = it.episode.id.to_int() else never
    it.episode = Episode { ..it.episode, season: 1 + n / 3, number: 1 + n % 3 }
  }

  for entry in build(story) {
    known = said_once(entry.known)
    expect shorten(entry) == Entry { ..entry, known }
    [card] = cards.search([entry], "") else never
    expect card.fact_count == known.facts.size and card.crossed_out_count == known.crossed_out.size
    expect (known.facts + known.crossed_out.map(it => it.belief)).any(
      it => it.text == card.excerpt?.text
    )
  }
}
