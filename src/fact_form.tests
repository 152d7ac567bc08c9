// The form in which a writer adds or edits a fact.
import test_tabs { BrowserTab, css }
import server/scenarios { wait }
import /share/story { Fact, FactDetails }
import ./account { joined, signed_in }
import ./checklist
import ./facts
import ./guide
import ./helpers/shows { Mystery, alone, loaded_show, show_with_a_copy }
import ./helpers/viewing { card_of, watch }
import ./helpers/writing { add_character, add_episode, add_fact, rewrite, start_fact, ticks }
import ./main { play }

with scenarios

const stole = "S1 E1 Stole the lighthouse's lantern."
const borrowed = "S1 E4 Borrowed the lantern to read by."
const as_juniper = "S1 E4 Captain Comet is really Juniper: “Hides the famous cape in a kite bag.”"

const as_pip = "S2 E2 Captain Comet is really Pip Thistle: “The helmet comes off at the very top of the lighthouse.”"

// ## Adding and editing

test "a writer adds a fact from a character's page, and moves it to another episode"
    with test_tabs {
  play(() => {
    writer = signed_in("admin")
    _ = (add_episode(writer, 1, "First"), add_episode(writer, 2, "Second"))
    tab = writer.open_tab("/writers/cast/{add_character(writer, "Pip")}")
    tab.click("New fact")
    tab.type("Revealed in", "S1 E1 · First")
    tab.type("What we learn", "Is six.")
    tab.click("Add fact")
    tab.click("Edit: Is six.")
    tab.type("Revealed in", "S1 E2 · Second")
    tab.click("Save")
    expect tab.texts(css(".threads .source")) == ["S1 E2 · Second"]
  })
}

test "a fact has up to 400 characters, and a longer one stays in the form" with test_tabs {
  play(() => {
    show = loaded_show()
    script = Server.facts.in_episode(show.episode(:fog))
    tab = start_fact(show, :fog, "Rusty", "a".repeat(401))
    tab.click("Add fact")
    expect tab.is_visible("Say what we learn, in up to 400 characters.")
    expect tab.value("What we learn") == "a".repeat(401) and show.writer.send(script).size == 3

    tab.type("What we learn", "é".repeat(400))
    tab.click("Add fact")
    saved = show.writer.send(script)
    expect saved.size == 4 and saved[3].fact.text == "é".repeat(400)
  })
}

test "a stray click beside the form doesn't throw away the fact that's being typed" with test_tabs {
  play(() => {
    writer = signed_in("admin")
    tab = writer.open_tab("/writers/episodes/{add_episode(writer, 1, "First")}")
    tab.click("New fact")
    tab.type("What we learn", "Is six, and nearly seven.")
    tab.point_at(css("dialog"), -30.0, 30.0)
    tab.pointer_down()
    tab.pointer_up()
    expect tab.count(css("dialog textarea")) == 1
    tab.click("Keep editing")
    expect tab.value("What we learn") == "Is six, and nearly seven."
  })
}

test "the form's buttons stay in view, however much it will cross out" with test_tabs {
  play(() => {
    show = Mystery.unwritten(9)
    for number in 1..=8 { _ = show.unmask(number, show.shadow, show.ada, "It's Ada.") }
    tab = show.writer.open_tab("/writers/episodes/{show.episode_ids[8]}")
    _ = show.unmask(9, show.shadow, show.ben, "It's Ben.")
    tab.resize(each(1280, 390), 800)
    tab.reload()
    tab.click("Edit: It's Ben.")
    expect tab.count(css(".replaced li")) == 8
    (frame, save) = (tab.bounding_box(css("dialog")), tab.bounding_box("Save"))
    expect save.y + save.height <= min(frame.y + frame.height, 800.0)
  })
}

// ## What a tick calls for

test "a writer enters a twist, and the whole chain behind it is ticked" with test_tabs {
  play(() => {
    writer = signed_in("admin")
    ids = [1, 2, 3, 4].map(number => add_episode(writer, number, "Part {number}"))
    (pip, comet) = (add_character(writer, "Pip"), add_character(writer, "Comet"))
    _ = add_fact(writer, ids[1], pip, "Is seven.", disproves: [
      add_fact(writer, ids[0], pip, "Is six."),
    ])
    _ = (add_fact(writer, ids[3], pip, "Moves away."), add_fact(writer, ids[0], comet, "Flies."))

    tab = writer.open_tab("/writers/episodes/{ids[2]}")
    tab.click("New fact")
    tab.type("What we learn", "Is eight.")
    tab.click("Add fact")
    expect tab.is_visible("Choose who this is about.")
    tab.type("About", "Pip")
    expect tab.texts(css(".beliefs label")) == ["S1 E1 Is six.", "S1 E2 Is seven."]
    tab.click("S1 E2 Is seven.")
    tab.click("Add fact")
    expect tab.texts(css(".threads small"))
      == ["Disproves “Is six.” (S1 E1)", "Disproves “Is seven.” (S1 E2)"]

    tab.click("Edit: Is eight.")
    expect tab.texts(css(".beliefs label")) == ["S1 E1 Is six.", "S1 E2 Is seven."]
    tab.type("About", "Comet")
    tab.click("Let that belief stand")
    tab.type("Unmasked as", "Pip")
    tab.click("Save")
    expect tab.texts(css(".threads h3")) == ["Comet is really Pip"]
    expect tab.count(css(".threads small")) == 0
  })
}

test "ticking an unmasking ticks the one it replaced, unless that face is coming back"
    with test_tabs {
  play(() => {
    show = Mystery()
    is_ada_again = each(false, true)
    tab = show.writer.open_tab("/writers/cast/{show.shadow}")
    tab.click("New fact")
    tab.type("Revealed in", "S1 E3 · Part 3")
    if is_ada_again { tab.type("Unmasked as", "Ada") }
    tab.click("S1 E2 Shadow is really Ben: “It's Ben.”")
    expect tab.is_checked("S1 E1 Shadow is really Ada: “It's Ada.”") == not is_ada_again
  })
}

test "ticking a belief ticks its repeats and all behind it, so no late episode brings one back"
    with test_tabs {
  play(() => {
    writer = signed_in("admin")
    ids = [1, 2, 3, 4, 5].map(number => add_episode(writer, number, "Part {number}"))
    (shadow, ada) = (add_character(writer, "Shadow"), add_character(writer, "Ada"))
    ghost = add_fact(writer, ids[0], shadow, "Is a ghost.")
    robot = add_fact(writer, ids[1], shadow, "Is a robot.", disproves: [ghost])
    _ = add_fact(writer, ids[2], shadow, "It's Ada.", really_id: ada, disproves: [robot])
    _ = add_fact(writer, ids[3], shadow, "Still Ada.", really_id: ada)

    tab = writer.open_tab("/writers/episodes/{ids[4]}")
    tab.click("New fact")
    tab.type("About", "Shadow")
    tab.type("What we learn", "Is three raccoons.")
    tab.click(
      each("S1 E3 Shadow is really Ada: “It's Ada.”", "S1 E4 Shadow is really Ada: “Still Ada.”")
    )
    tab.click("Add fact")
    for id in ids.reversed() {
      writer.send(Server.checklist.set_all_seen(ids, false))
      writer.send(Server.checklist.set_all_seen([ids[4], id], true))
      expect writer.send(Server.guide.entry(shadow)).known.facts.map(it => it.text)
        == ["Is three raccoons."]
    }
  })
}

test "the form doesn't tick an unmasking that was stated afresh later, but a writer may"
    with test_tabs {
  play(() => {
    show = Mystery.unwritten(4)
    _ = show.disprove(2, show.unmask(1, show.shadow, show.ada, "It's Ada."), "Isn't Ada.")
    _ = show.unmask(3, show.shadow, show.ada, "Ada after all.")
    tab = show.writer.open_tab("/writers/episodes/{show.episode_ids[3]}")
    tab.click("New fact")
    tab.type("About", "Shadow")
    tab.type("What we learn", "Had a double.")
    tab.click("S1 E2 Isn't Ada.")
    expect not tab.is_checked("S1 E1 Shadow is really Ada: “It's Ada.”")
    expect tab.count(css(".replaced")) == 0
    tab.click("Add fact")
    expect tab.texts(css(".threads small")) == ["Disproves “Isn't Ada.” (S1 E2)"]
    expect show.guide_after([1, 2, 3, 4]) == ["Ada+Shadow: E3, E4, ~E1 by E2, ~E2 by E4"]

    tab.click("Edit: Had a double.")
    tab.click("S1 E1 Shadow is really Ada: “It's Ada.”")
    expect not tab.is_checked("S1 E3 Shadow is really Ada: “Ada after all.”")
    expect tab.texts(css(".replaced li"))
      == ["S1 E1 Shadow is really Ada: “It's Ada.”", "S1 E3 Shadow is really Ada: “Ada after all.”"]
    tab.click("Save")
    expect show.guide_after([1, 2, 3, 4])
      == ["Ada: ~E1 by E2 E4, ~E3 by E4", "Shadow: E4, ~E1 by E2 E4, ~E2 by E4, ~E3 by E4"]
  })
}

test "the form ticks copies together, and says that an unticked one will still fall"
    with test_tabs {
  play(() => {
    both: List<Text> = ["S1 E2 {alone}", "S1 E4 {alone}"]
    clicked = each(0, 1)
    tab = start_fact(show_with_a_copy(), :fog, "Bolt", "Gets a letter.")
    tab.click(both[clicked])
    expect ticks(tab) == both
    tab.click(both[1 - clicked])
    expect ticks(tab) == [both[clicked]] and tab.texts(css(".replaced li")) == both
  })
}

test "a later copy stands, and neither the form nor the lists ask to cross it out" with test_tabs {
  play(() => {
    (show, ann) = (show_with_a_copy(), joined("ann"))
    _ = add_fact(show.writer, show.episode(:ball), show.character(:bolt), alone.upper_ascii())
    watch(ann, show, [:parcel, :bay, :kites, :ball])
    expect card_of(ann, "Bolt") == ([], 3, 1)

    sisters = "Has forty-one sisters, who live in a shipwreck."
    tab = start_fact(show, :dark, "Bolt", "The sisters were cardboard.")
    tab.click("S2 E1 {sisters}")
    expect ticks(tab) == ["S2 E1 {sisters}"] and tab.count(css(".replaced")) == 0
    tab.click("Add fact")
    expect tab.texts(css(".threads li:last-child small")) == ["Disproves “{sisters}” (S2 E1)"]

    watch(ann, show, [:dark])
    expect card_of(ann, "Bolt") == ([], 3, 2)
    expect ann.send(Server.guide.entry(show.character(:bolt))).known.facts[1].text
      == alone.upper_ascii()
  })
}

// ## Whose tick is whose

test "a tick that the form added goes with the one that caused it, and my own stays"
    with test_tabs {
  play(() => {
    tab = start_fact(loaded_show(), :fog, "Rusty", "Likes toast.")
    own: List<Text> = if each(false, true) { [stole] } else { [] }
    for it in own { tab.click(it) }
    tab.click(borrowed)
    expect ticks(tab) == [stole, borrowed]
    tab.click(borrowed)
    expect ticks(tab) == own
    tab.click("Add fact")
    expect tab.count(css(".threads li:last-child small")) == own.size
  })
}

test "a tick that the form added goes when a field no longer calls for it" with test_tabs {
  play(() => {
    (show, ann) = (loaded_show(), joined("ann"))
    tab = start_fact(show, :dark, "Captain Comet", "Flies a kite.")
    tab.click(as_pip)
    expect ticks(tab) == [as_juniper, as_pip]
    tab.type("Unmasked as", "Juniper")
    expect ticks(tab) == [as_pip]
    tab.click("Add fact")
    watch(ann, show, [:kites, :dark])
    entry = ann.send(Server.guide.entry(show.character(:juniper)))
    expect entry.known.facts.size == 3 and entry.known.crossed_out.is_empty()
  })
}

test "an added tick comes back when the field is changed back" with test_tabs {
  play(() => {
    tab = start_fact(loaded_show(), :dark, "Captain Comet", "Flies a kite.")
    tab.click(as_pip)
    expect ticks(tab) == [as_juniper, as_pip]
    tab.type("Unmasked as", "Juniper")
    expect ticks(tab) == [as_pip]
    tab.type("Unmasked as", "")
    expect ticks(tab) == [as_juniper, as_pip]
    expect tab.texts(css(".replaced p"))
      == ["A tick disproves every earlier unmasking of the same two names, so this will cross out:"]
    expect tab.texts(css(".replaced li")) == [as_juniper, as_pip]
  })
}

test "an added tick stays while another calls for it, and stays off if I untick it" with test_tabs {
  play(() => {
    never_touched = "S2 E3 Never so much as touched the lantern."
    tab = start_fact(loaded_show(), :dark, "Rusty", "Likes toast.")
    tab.click(borrowed)
    tab.click(never_touched)
    tab.click(borrowed)
    expect ticks(tab) == [stole, never_touched]
    tab.click(stole)
    tab.type("Revealed in", "S2 E3 · The Barnacle Ball")
    expect ticks(tab) == [never_touched]
  })
}

test "a saved tick stays when the one that caused it goes, whoever saved it" with test_tabs {
  play(() => {
    show = loaded_show()
    tab = start_fact(show, :fog, "Rusty", "Likes toast.")
    is_saved_first = each(true, false)
    if is_saved_first { tab.click(borrowed) }
    tab.click("Add fact")
    tab.click("Edit: Likes toast.")
    if not is_saved_first {
      tab.click(borrowed)
      [belief, _, toast, _] =
        show.writer.send(Server.facts.beliefs(show.character(:rusty))) else never
      rewrite(show.writer, toast, FactDetails { ..toast.details(), disproves: [belief.id] })
      wait(15s)
    }

    tab.click(borrowed)
    expect ticks(tab) == [stole]
  })
}

test "an edit doesn't add a tick that was left out" with test_tabs {
  play(() => {
    tab = start_fact(loaded_show(), :fog, "Rusty", "Likes toast.")
    tab.click(borrowed)
    tab.click(stole)
    tab.click("Add fact")
    tab.click("Edit: Likes toast.")
    tab.type("Revealed in", "S1 E6 · Thirteen O'Clock")
    expect ticks(tab) == [borrowed]
  })
}

test "an added tick is gone by the save, even if Enter sends the form from the changed field"
    with test_tabs {
  play(() => {
    show = loaded_show()
    tab = start_fact(show, :dark, "Captain Comet", "Flies a kite.")
    tab.click(as_pip)
    for key in ["j", "u", "n", "i", "p", "e", "r", "enter"] { tab.press_in("Unmasked as", key) }
    expect show.writer.send(Server.facts.in_episode(show.episode(:dark)))[2].fact.disproves.size
      == 1
  })
}

test "unticking the copy that was clicked clears both" with test_tabs {
  play(() => {
    tab = start_fact(show_with_a_copy(), :fog, "Bolt", "Gets a letter.")
    clicked = each("S1 E2 {alone}", "S1 E4 {alone}")
    tab.click(clicked)
    tab.click(clicked)
    expect ticks(tab).is_empty() and tab.count(css(".replaced")) == 0
  })
}

// ## What it offers and promises

test "the form says which unmaskings this one will cross out, and saves no tick" with test_tabs {
  play(() => {
    show = Mystery()
    (ada, ben) =
      ("S1 E1 Shadow is really Ada: “It's Ada.”", "S1 E2 Shadow is really Ben: “It's Ben.”")
    _ = add_character(show.writer, "Cy")
    tab = show.writer.open_tab("/writers/cast/{show.shadow}")
    tab.click("New fact")
    tab.type("Revealed in", "S1 E3 · Part 3")
    tab.type("What we learn", "The hood falls.")
    expect tab.count(css(".replaced")) == 0
    tab.type("Unmasked as", "Ben")
    expect tab.texts(css(".replaced li")) == [ada]
    tab.type("Unmasked as", "Cy")
    expect tab.texts(css(".replaced li")) == [ada, ben]
    tab.type("Revealed in", "S1 E1 · Part 1")
    expect tab.texts(css(".replaced li")) == [ada]
    tab.click("Add fact")
    expect show.writer.send(Server.facts.beliefs(show.shadow)).map(it => it.disproves.size)
      == [0, 0, 0]

    tab.click("Edit: It's Ada.")
    expect tab.count(css(".replaced")) == 0
    tab.type("Revealed in", "S1 E2 · Part 2")
    expect tab.texts(css(".replaced li")) == ["S1 E1 Shadow is really Cy: “The hood falls.”", ben]
  })
}

test "the form says that a new face crosses out a repeat that's the other way round"
    with test_tabs {
  play(() => {
    show = Mystery.unwritten(3)
    _ = show.unmask(1, show.ada, show.shadow, "Wears the hood.")
    _ = show.unmask(2, show.shadow, show.ada, "It's Ada.")
    both: List<Text> = [
      "S1 E1 Ada is really Shadow: “Wears the hood.”",
      "S1 E2 Shadow is really Ada: “It's Ada.”",
    ]
    tab = show.writer.open_tab("/writers/cast/{show.shadow}")
    tab.click("New fact")
    tab.type("Revealed in", "S1 E3 · Part 3")
    tab.type("Unmasked as", "Ben")
    expect tab.texts(css(".beliefs label")) == both and tab.texts(css(".replaced li")) == both
    tab.click(both[1])
    expect tab.is_checked(both[0]) and tab.texts(css(".replaced li")) == both

    // The first has nothing to fall with until the second has been told.
    tab.click(both[0])
    tab.click(both[1])
    tab.type("Revealed in", "S1 E1 · Part 1")
    expect tab.count(css(".replaced")) == 0
  })
}

test "a new face and a ticked copy each have a notice of their own" with test_tabs {
  play(() => {
    (show, swoops) = (loaded_show(), "Swoops down whenever the harbor is in trouble.")
    _ = add_fact(show.writer, show.episode(:soup), show.character(:comet), swoops)
    tab = start_fact(show, :fog, "Captain Comet", "Has a bushy tail.")
    tab.type("Unmasked as", "Rusty")
    tab.click("S1 E3 {swoops}")
    both: List<Text> = ["S1 E1 {swoops}", "S1 E3 {swoops}"]
    expect ticks(tab) == both
    expect tab.texts(css(".replaced p")) == [
      "A mask has one face, so this will cross out:",
      "A tick disproves every earlier copy of the same belief, so this will cross out:",
    ]
    expect tab.texts(css(".replaced:has(+ .beliefs) li")) == [as_juniper]
    expect tab.texts(css(".beliefs + .replaced li")) == both
  })
}

test "an edit that changes who a fact is about is only offered what comes before it"
    with test_tabs {
  play(() => {
    show = loaded_show()
    tab = show.writer.open_tab("/writers/episodes/{show.episode(:kites)}")
    tab.click("Edit: Wins the kite race backward, by accident.")
    tab.type("About", "Captain Comet")
    tab.type("Unmasked as", "Pip Thistle")
    expect tab.texts(css(".replaced li")).is_empty()
    expect tab.texts(css(".beliefs label"))
      == ["S1 E1 Swoops down whenever the harbor is in trouble."]
    tab.type("Revealed in", "S1 E5 · Fog on Toast")
    expect tab.texts(css(".replaced li")) == [as_juniper]
  })
}

// ## Any use of the form

// Shadow's story has copies, a chain of corrections and a replaced face. Episode 4 is still empty.
fn tangled_show() -> Mystery {
  show = Mystery.unwritten(4)
  Mystery { writer, episode_ids, shadow, ada, ben } = show
  ghost = add_fact(writer, episode_ids[0], shadow, "Is a ghost.")
  _ = show.unmask(1, shadow, ada, "It's Ada.")
  _ = add_fact(writer, episode_ids[1], shadow, "Is a ghost.")
  robot = show.disprove(2, ghost, "Is a robot.")
  _ = add_fact(writer, episode_ids[2], shadow, "It's Ben.", really_id: ben, disproves: [robot])
  show
}

const names: List<Text> = ["Shadow", "Ada", "Ben"]
type Someone = Int where 0 <= it <= 2
type Number = Int where 1 <= it <= 4
data Fields { about: Someone = 0, face: Someone? = none, episode: Number = 4 }

// Only types in the fields that differ from `was`, since each step of a page test is slow.
fn Fields.enter(self, tab: BrowserTab, was: Fields) {
  if @about != was.about { tab.type("About", names[@about]) }
  if @face != was.face {
    tab.type("Unmasked as", if @face is some(face) { names[face] } else { "" })
  }

  if @episode != was.episode { tab.type("Revealed in", "S1 E{@episode} · Part {@episode}") }
}

fn open_form(tab: BrowserTab, fields: Fields) {
  tab.click("New fact")
  tab.type("About", "Shadow")
  fields.enter(tab, Fields {})
}

// A click counts boxes from the last, which has the longest chain behind it.
type FromLast = Int where 0 <= it <= 4
type Step = click(FromLast) | about(Someone) | face(Someone?) | episode(Number)
type Steps = List<Step> where it.size <= 6

// What's called for is what a new form ticks, given the same fields and only the writer's own
// ticks.
test "a tick that I didn't make is there just while mine call for it" (
  first: FromLast,
  steps: Steps,
) with test_tabs {
  set_time_limit(5m)
  play(() => {
    show = tangled_show()
    var fields = Fields {}, own = Set<Text>(), added = Set<Text>()
    tab = show.writer.open_tab("/writers/episodes/{show.episode_ids[3]}")
    open_form(tab, fields)
    for step in [Step.click(first)] + steps {
      was = copy fields
      match step {
        :click(n) => {
          box = tab.texts(css(".beliefs label")).reversed().get(n) else continue
          before = ticks(tab)
          tab.press_in(box, "space")
          added.extend(ticks(tab).filter(it => not before.has(it)))
          added.swap_remove(box)
          if before.has(box) { own.swap_remove(box) } else { own.add(box) }
          continue
        }
        :about(about) => fields.about = about
        :face(face) => fields.face = face
        :episode(number) => fields.episode = number
      }

      fields.enter(tab, was)
    }

    (boxes, ticked) = (tab.texts(css(".beliefs label")), ticks(tab))
    tab.press_in("Cancel", "enter")
    open_form(tab, fields)
    for box in tab.texts(css(".beliefs label")) {
      if own.has(box) and not tab.is_checked(box) { tab.press_in(box, "space") }
    }

    called_for = ticks(tab)
    expect ticked == boxes.filter(box => own.has(box) or (added.has(box) and called_for.has(box)))
    expect own.all(box => ticked.has(box) or fields.about != 0)
  })
}

fn quoted(fact: Fact) -> Text {
  face = fact.really else return "{fact.episode.code()} {fact.text}"
  "{fact.episode.code()} {fact.about.name} is really {face.name}: “{fact.text}”"
}

// Each fact is about someone, and unmasks them as the next or the next but one, if at all.
type Ahead = Int where 0 <= it <= 2
data Told { about: Someone, face: Ahead, is_in_second: Bool }

fn Told.fields(self) -> Fields {
  Fields {
    about: @about,
    face: if @face == 0 { none } else { (@about + @face) % 3 },
    episode: if @is_in_second { 2 } else { 1 },
  }
}

test "any edit is offered just the facts before it, and crosses out just what was promised" (
  story: (Told, Told, Told, Told),
  edited: Someone,
  change: Told,
) with test_tabs {
  set_time_limit(5m)
  play(() => {
    Mystery { writer, episode_ids, shadow, ada, ben } = Mystery.unwritten(2)
    cast: List<Text> = [shadow, ada, ben]
    told = [story.0, story.1, story.2, story.3].map(it => it.fields())
    for i, it in told {
      face_id = it.face.map(face => cast[face])
      _ = add_fact(
        writer,
        episode_ids[it.episode - 1],
        cast[it.about],
        "Clue {i}.",
        really_id: face_id,
      )
    }

    tab = writer.open_tab("/writers/episodes/{episode_ids[told[edited].episode - 1]}")
    tab.click("Edit: Clue {edited}.")
    change.fields().enter(tab, told[edited])
    (offered, promised) = (tab.texts(css(".beliefs label")), tab.texts(css(".replaced li")))
    tab.press_in("Save", "enter")

    saved = writer.send(Server.facts.about(cast[change.about]))
    at = saved.find_where(it => it.fact.text == "Clue {edited}.") else never
    expect offered == saved[..at].map(it => quoted(it.fact))
    expect promised == saved[at].disproves.map(quoted)
  })
}
