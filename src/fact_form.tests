// What the fact form ticks and promises.
import test_tabs { BrowserTab, css }
import server/scenarios { wait }
import /share/story { Fact, FactDetails }
import ./account { joined }
import ./facts
import ./guide
import ./helpers/shows { Mystery, loaded_show }
import ./helpers/viewing { watch }
import ./helpers/writing { add_fact, rewrite, start_fact, ticks }
import ./main { play }

with scenarios

const stole = "S1 E1 Stole the lighthouse's lantern."
const borrowed = "S1 E4 Borrowed the lantern to read by."
const as_juniper = "S1 E4 Captain Comet is really Juniper: “Hides the famous cape in a kite bag.”"

const as_pip = "S2 E2 Captain Comet is really Pip Thistle: “The helmet comes off at the very top of the lighthouse.”"

test "a tick that the form added goes with the one that caused it, and my own stays"
    with test_tabs {
  play(() => {
    tab = start_fact(loaded_show(), :fog, "Rusty", "Likes toast.")
    own: List<Text> = if each(false, true) { [stole] } else { [] }
    for it in own { tab.click(it) }
    tab.click(borrowed)
    expect ticks(tab) == [stole, borrowed]
    tab.click(borrowed)
    expect ticks(tab) == own
    tab.click("Add fact")
    expect tab.count(css(".threads li:last-child small")) == own.size
  })
}

test "a tick that the form added goes when a field no longer calls for it" with test_tabs {
  play(() => {
    (show, ann) = (loaded_show(), joined("ann"))
    tab = start_fact(show, :dark, "Captain Comet", "Flies a kite.")
    tab.click(as_pip)
    expect ticks(tab) == [as_juniper, as_pip]
    tab.type("Unmasked as", "Juniper")
    expect ticks(tab) == [as_pip]
    tab.click("Add fact")
    watch(ann, show, [:kites, :dark])
    entry = ann.send(Server.guide.entry(show.character(:juniper)))
    expect entry.known.facts.size == 3 and entry.known.crossed_out.is_empty()
  })
}

test "an added tick stays while another calls for it, and stays off if I untick it" with test_tabs {
  play(() => {
    never_touched = "S2 E3 Never so much as touched the lantern."
    tab = start_fact(loaded_show(), :dark, "Rusty", "Likes toast.")
    tab.click(borrowed)
    tab.click(never_touched)
    tab.click(borrowed)
    expect ticks(tab) == [stole, never_touched]
    tab.click(stole)
    tab.type("Revealed in", "S2 E3 · The Barnacle Ball")
    expect ticks(tab) == [never_touched]
  })
}

test "a saved tick stays when the one that caused it goes, whoever saved it" with test_tabs {
  play(() => {
    show = loaded_show()
    tab = start_fact(show, :fog, "Rusty", "Likes toast.")
    is_saved_first = each(true, false)
    if is_saved_first { tab.click(borrowed) }
    tab.click("Add fact")
    tab.click("Edit: Likes toast.")
    if not is_saved_first {
      tab.click(borrowed)
      [belief, _, toast, _] =
        show.writer.send(Server.facts.beliefs(show.character(:rusty))) else never
      rewrite(show.writer, toast, FactDetails { ..toast.details(), disproves: [belief.id] })
      wait(15s)
    }

    tab.click(borrowed)
    expect ticks(tab) == [stole]
  })
}

test "an edit doesn't add a tick that was left out" with test_tabs {
  play(() => {
    tab = start_fact(loaded_show(), :fog, "Rusty", "Likes toast.")
    tab.click(borrowed)
    tab.click(stole)
    tab.click("Add fact")
    tab.click("Edit: Likes toast.")
    tab.type("Revealed in", "S1 E6 · Thirteen O'Clock")
    expect ticks(tab) == [borrowed]
  })
}

test "an added tick is gone by the save, even if Enter sends the form from the changed field"
    with test_tabs {
  play(() => {
    show = loaded_show()
    tab = start_fact(show, :dark, "Captain Comet", "Flies a kite.")
    tab.click(as_pip)
    for key in ["j", "u", "n", "i", "p", "e", "r", "enter"] { tab.press_in("Unmasked as", key) }
    expect show.writer.send(Server.facts.in_episode(show.episode(:dark)))[2].fact.disproves.size
      == 1
  })
}

test "an edit that changes who a fact is about is only offered what comes before it"
    with test_tabs {
  play(() => {
    show = loaded_show()
    tab = show.writer.open_tab("/writers/episodes/{show.episode(:kites)}")
    tab.click("Edit: Wins the kite race backward, by accident.")
    tab.type("About", "Captain Comet")
    tab.type("Unmasked as", "Pip Thistle")
    expect tab.texts(css(".replaced li")).is_empty()
    expect tab.texts(css(".beliefs label"))
      == ["S1 E1 Swoops down whenever the harbor is in trouble."]
    tab.type("Revealed in", "S1 E5 · Fog on Toast")
    expect tab.texts(css(".replaced li")) == [as_juniper]
  })
}

// ## Any use of the form

// Shadow's story has copies, a chain of corrections and a replaced face. Episode 4 is still empty.
fn tangled_show() -> Mystery {
  show = Mystery.unwritten(4)
  Mystery { writer, episode_ids, shadow, ada, ben } = show
  ghost = add_fact(writer, episode_ids[0], shadow, "Is a ghost.")
  _ = show.unmask(1, shadow, ada, "It's Ada.")
  _ = add_fact(writer, episode_ids[1], shadow, "Is a ghost.")
  robot = show.disprove(2, ghost, "Is a robot.")
  _ = add_fact(writer, episode_ids[2], shadow, "It's Ben.", really_id: ben, disproves: [robot])
  show
}

const names: List<Text> = ["Shadow", "Ada", "Ben"]
type Someone = Int where 0 <= it <= 2
type Number = Int where 1 <= it <= 4
data Fields { about: Someone = 0, face: Someone? = none, episode: Number = 4 }

// Only types in the fields that differ from `was`, since each step of a page test is slow.
fn Fields.enter(self, tab: BrowserTab, was: Fields) {
  if @about != was.about { tab.type("About", names[@about]) }
  if @face != was.face {
    tab.type("Unmasked as", if @face is some(face) { names[face] } else { "" })
  }

  if @episode != was.episode { tab.type("Revealed in", "S1 E{@episode} · Part {@episode}") }
}

fn open_form(tab: BrowserTab, fields: Fields) {
  tab.click("New fact")
  tab.type("About", "Shadow")
  fields.enter(tab, Fields {})
}

// A click counts boxes from the last, which has the longest chain behind it.
type FromLast = Int where 0 <= it <= 4
type Step = click(FromLast) | about(Someone) | face(Someone?) | episode(Number)
type Steps = List<Step> where it.size <= 6

// What's called for is what a new form ticks, given the same fields and only the writer's own
// ticks.
test "a tick that I didn't make is there just while mine call for it" (
  first: FromLast,
  steps: Steps,
) with test_tabs {
  set_time_limit(5m)
  play(() => {
    show = tangled_show()
    var fields = Fields {}, own = Set<Text>(), added = Set<Text>()
    tab = show.writer.open_tab("/writers/episodes/{show.episode_ids[3]}")
    open_form(tab, fields)
    for step in [Step.click(first)] + steps {
      was = copy fields
      match step {
        :click(n) => {
          box = tab.texts(css(".beliefs label")).reversed().get(n) else continue
          before = ticks(tab)
          tab.press_in(box, "space")
          added.extend(ticks(tab).filter(it => not before.has(it)))
          added.swap_remove(box)
          if before.has(box) { own.swap_remove(box) } else { own.add(box) }
          continue
        }
        :about(about) => fields.about = about
        :face(face) => fields.face = face
        :episode(number) => fields.episode = number
      }

      fields.enter(tab, was)
    }

    (boxes, ticked) = (tab.texts(css(".beliefs label")), ticks(tab))
    tab.press_in("Cancel", "enter")
    open_form(tab, fields)
    for box in tab.texts(css(".beliefs label")) {
      if own.has(box) and not tab.is_checked(box) { tab.press_in(box, "space") }
    }

    called_for = ticks(tab)
    expect ticked == boxes.filter(box => own.has(box) or (added.has(box) and called_for.has(box)))
    expect own.all(box => ticked.has(box) or fields.about != 0)
  })
}

fn quoted(fact: Fact) -> Text {
  face = fact.really else return "{fact.episode.code()} {fact.text}"
  "{fact.episode.code()} {fact.about.name} is really {face.name}: “{fact.text}”"
}

// Each fact is about someone, and unmasks them as the next or the next but one, if at all.
type Ahead = Int where 0 <= it <= 2
data Told { about: Someone, face: Ahead, is_in_second: Bool }

fn Told.fields(self) -> Fields {
  Fields {
    about: @about,
    face: if @face == 0 { none } else { (@about + @face) % 3 },
    episode: if @is_in_second { 2 } else { 1 },
  }
}

test "any edit is offered just the facts before it, and crosses out just what was promised" (
  story: (Told, Told, Told, Told),
  edited: Someone,
  change: Told,
) with test_tabs {
  set_time_limit(5m)
  play(() => {
    Mystery { writer, episode_ids, shadow, ada, ben } = Mystery.unwritten(2)
    cast: List<Text> = [shadow, ada, ben]
    told = [story.0, story.1, story.2, story.3].map(it => it.fields())
    for i, it in told {
      face_id = it.face.map(face => cast[face])
      _ = add_fact(
        writer,
        episode_ids[it.episode - 1],
        cast[it.about],
        "Clue {i}.",
        really_id: face_id,
      )
    }

    tab = writer.open_tab("/writers/episodes/{episode_ids[told[edited].episode - 1]}")
    tab.click("Edit: Clue {edited}.")
    change.fields().enter(tab, told[edited])
    (offered, promised) = (tab.texts(css(".beliefs label")), tab.texts(css(".replaced li")))
    tab.press_in("Save", "enter")

    saved = writer.send(Server.facts.about(cast[change.about]))
    at = saved.find_where(it => it.fact.text == "Clue {edited}.") else never
    expect offered == saved[..at].map(it => quoted(it.fact))
    expect promised == saved[at].disproves.map(quoted)
  })
}
