// Searching a guide.
import test_tabs { css }
import unicode
import server/scenarios
import ./account { joined }
import ./checklist
import ./entries { Line, build }
import ./helpers/plots { Plot, fact, story_of }
import ./helpers/shows { loaded_show }
import ./helpers/viewing { names_found, watch }
import ./main { play }

// Searches a guide in which each of these has an entry.
fn leads_found(cast: [Text], typed: Str) -> List<Text> {
  search(build(cast.map(name => fact(name, "Hums"))), typed).map(it => Text(it.lead.name))
}

test "no punctuation mark of any language hides a name, wherever it's typed" {
  for range in (unicode.category_ranges("P") else never).chunks(2) {
    for code in range[0]..=range[1] {
      mark = Char(u32(code))
      searches: List<Text> = ["{mark}Pip", "Pip{mark}", "Thistle{mark}Pip", "Pip\u{a0}{mark}"]
      for typed in searches {
        expect (typed, leads_found(["Pip Thistle", "Rusty"], typed)) == (typed, ["Pip Thistle"])
      }
    }
  }
}

test "no space of any language hides a name" {
  spaces = List.filled_by(0x3001, code => Char(u32(code))).filter(c => c.is_space())
  for space in spaces + ['\u{200b}'] {
    searches: List<Text> = ["{space}Pip", "Pip{space}?", "Thistle{space}Pip"]
    for typed in searches {
      expect (typed, leads_found(["Pip Thistle", "???"], typed)) == (typed, ["Pip Thistle"])
    }

    expect leads_found(["Pip Thistle", "???"], "???{space}") == ["???"]
  }
}

test "a search with no letter or digit is matched with its marks" {
  cast: List<Text> = ["???", "❤️!", "R2", "Ёж"]
  expect leads_found(cast, "???") == ["???"] and leads_found(cast, "? ’?") == ["???"]
  expect leads_found(cast, "❤️!") == ["❤️!"] and leads_found(cast, "❤️?").is_empty()
  expect leads_found(cast, "’ '").size == 4
  expect leads_found(cast, "2?") == ["R2"] and leads_found(cast, "«ёж»") == ["Ёж"]
}

test "symbols and vowel signs are still part of a word" {
  expect leads_found(["C++", "Cy"], "c++?") == ["C++"]
  expect leads_found(["राम", "मर"], "राम।") == ["राम"]
}

test "a card quotes and counts a disproved belief only as crossed out" {
  guide = build([
    fact("Comet", "Wears June's cape", really: "June"),
    fact("Pip", "Is six"),
    fact("Pip", "Is seven", disproves: ["Is six"]),
    fact("Comet", "Drops the helmet", really: "Pip"),
  ])
  [june, pip] = search(guide, each("", " ")) else never
  expect (june.fact_count, june.crossed_out_count, pip.fact_count, pip.crossed_out_count)
    == (0, 1, 2, 2)
  expect june.excerpt == Excerpt { text: "Wears June's cape", is_crossed_out: true }
  expect pip.excerpt == Excerpt { text: "Is seven", is_crossed_out: false }
  expect search(guide, "six")[0].excerpt == Excerpt { text: "Is six", is_crossed_out: true }
}

// The words of a line as an entry shows it, under its heading. A plot's are all ASCII.
fn words_shown(line: Line) -> Text {
  "{line.about.name} {line.really?.name else ""} {line.text}".lower_ascii()
}

type Word = p0 | p1 | p2 | hums | clue2 | clue3 | absent

test "a search finds the entries that show all of its words, and quotes the line with most" (
  plot: Plot,
  first: Word,
  second: Word,
) {
  var story = story_of(plot)
  for edit it in story { it.text = "{it.text} Clue{it.id}" }

  words: List<Text> = [first.name, second.name]
  var expected = List<(Int, Text)>()
  (guide, typed) = (build(story), words.join(" "))
  found = search(guide, typed)
  for entry in guide {
    own_names = ([entry.lead] + entry.aliases).map(it => it.name.lower_ascii())
    rest = words.filter(word => not own_names.has(word))
    lines = entry.known.facts + entry.known.crossed_out.map(it => it.belief)
    if not rest.all(word => lines.any(line => words_shown(line).contains(word))) { continue }
    expected.push((rest.size, entry.lead.name))

    card = found.first_where(it => it.lead == entry.lead) else continue
    quoted = lines.first_where(it => it.text == card.excerpt?.text) else never
    expect rest.count(word => words_shown(quoted).contains(word))
      == lines.map(line => rest.count(word => words_shown(line).contains(word))).max()
  }

  expect found.map(it => Text(it.lead.name)) == expected.sorted().map(it => it.1)
}

// At this size, going through every character, fact or belief for each entry would take minutes.
test "a search of a huge show with twists and masks ends within a test's time limit" {
  facts = List.filled_by(20_000, n => n).flat_map(n => [
    fact("P{n}", "belief {n}", really: if n % 50 == 1 { "P{n - 1}" } else { none }),
    fact("P{n}", "twist {n}", disproves: if n % 2 == 0 { ["belief {n}"] } else { [] }),
  ])
  expect search(build(facts), "twist").size == 20_000 - 400
}

// ## Through the page

test "a search finds only what the viewer knows, with names first" with scenarios, test_tabs {
  play(() => {
    (show, ann) = (loaded_show(), joined("ann"))
    watch(ann, show, [:blink, :clock])
    tab = ann.open_tab("/")
    expect names_found(tab, "JUNÍPER") == ["Juniper", "Captain Comet"]
    expect tab.texts(css("mark")) == ["Juniper", "Juniper"]
    expect names_found(tab, "pip comet").is_empty() and names_found(tab, "helmet").is_empty()
    expect tab.is_visible("Nothing in the episodes you've seen matches “helmet”.")

    watch(ann, show, [:ladder])
    expect names_found(tab, "pip comet") == ["Pip Thistle"]
    expect names_found(tab, "comet") == ["Pip Thistle", "Juniper"]
  })
}

test "a search never offers a disproved belief as fact" with scenarios, test_tabs {
  play(() => {
    (show, ann) = (loaded_show(), joined("ann"))
    watch(ann, show, [:ball, :blink])
    tab = ann.open_tab("/")
    expect names_found(tab, "stole") == ["Rusty"]
    expect tab.texts(css(".excerpt")) == ["Not true: Stole the lighthouse's lantern."]
  })
}

test "a search finds a disproved unmasking by its two names, after the entry's own"
    with scenarios, test_tabs {
  play(() => {
    (show, ann) = (loaded_show(), joined("ann"))
    watch(ann, show, [:ladder])
    tab = ann.open_tab("/")
    expect names_found(tab, "juniper").is_empty()

    watch(ann, show, [:kites])
    expect names_found(tab, "comet juniper") == ["Juniper", "Pip Thistle"]
    expect tab.count(css(".excerpt", text: "Not true: Hides the famous cape in a kite bag.")) == 2
    expect names_found(tab, "comet") == ["Pip Thistle", "Juniper"]
    expect names_found(tab, "pip") == ["Pip Thistle"]
    expect tab.texts(css(".aliases")) == ["Also known as Captain Comet"]
  })
}

test "punctuation in a search ends a word" with scenarios, test_tabs {
  play(() => {
    (show, ann) = (loaded_show(), joined("ann"))
    ann.send(Server.checklist.set_all_seen(show.episode_ids, true))
    tab = ann.open_tab("/")
    for typed in ["Rusty?", "¿Rusty?", "Rusty？"] {
      expect names_found(tab, typed) == ["Rusty"]
      expect tab.texts(css("h2 mark")) == ["Rusty"]
    }

    expect names_found(tab, "Pip, Comet") == ["Pip Thistle"]
    expect names_found(tab, "“Captain Comet”") == ["Pip Thistle", "Juniper"]
    expect names_found(tab, `"Captain Comet"`) == ["Pip Thistle", "Juniper"]
    expect names_found(tab, "?").is_empty()
  })
}

test "a thin space ends a word, and a search of nothing else finds everyone"
    with scenarios, test_tabs {
  play(() => {
    (show, ann) = (loaded_show(), joined("ann"))
    watch(ann, show, [:kites])
    tab = ann.open_tab("/")
    expect names_found(tab, "Rusty\u{2009}?") == ["Rusty"]
    expect names_found(tab, "\u{2009}") == ["Juniper", "Rusty"]
  })
}
