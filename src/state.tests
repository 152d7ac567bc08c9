// These tests break each rule on purpose. The mutations never do, so nothing else would notice if
// one were weakened.
import /share/look { plain_look }

const pip = SavedCharacter { name: "Pip", look: plain_look }
const pilot = SavedEpisode { season: 1, number: 1, title: "Pilot" }
const belief = SavedFact { id: "belief", character_id: "pip", text: "Can't swim." }
const twist = SavedFact { id: "twist", character_id: "pip", text: "Swims.", disproves: ["belief"] }

fn sample_state() -> State {
  var sample = State {}
  sample.episodes.insert("pilot", pilot)
  sample.episodes.insert("finale", SavedEpisode { ..pilot, number: 9 })
  for id in ["pip", "comet"] { sample.characters.insert(id, pip) }
  for id in ["old", "twin"] { sample.orders.insert(id, SavedOrder { name: "Japan" }) }
  write(edit sample, "pilot", [belief])
  write(edit sample, "finale", [twist])
  sample
}

fn write(edit db: State, episode_id: Str, facts: List<SavedFact>) {
  db.scripts.put(episode_id, Private(episode_id, Script { facts }))
}

fn is_allowed(user_id: Str, role: Role, make_edit: fn(edit State)) -> Bool {
  before = sample_state()
  var after = copy before, tx = saved_state.fake_tx(user_id, Moment.epoch(), role.rank())
  make_edit(edit after)
  saved_state.run_rules(before, after, edit tx)
  tx.broken_rule is none
}

fn is_only_for_writers(make_edit: fn(edit State)) -> Bool {
  is_allowed("wren", :writer, make_edit) and not is_allowed("ann", :viewer, make_edit)
}

test "only an admin can set someone else's name" {
  expect is_allowed("ann", :viewer, db => db.names.put("ann", "Ann"))
  expect not is_allowed("bo", each(:viewer, :writer), db => db.names.put("ann", "Ann"))
  expect is_allowed("bo", :admin, db => db.names.put("ann", "Ann"))
}

test "only writers change the story or how it airs" {
  expect is_only_for_writers(db => db.episodes.put("pilot", SavedEpisode { ..pilot, title: "New" }))

  expect is_only_for_writers(db => db.episodes.put("next", SavedEpisode { ..pilot, number: 2 }))
  expect is_only_for_writers(db => db.characters.put("new", pip))
  expect is_only_for_writers(db => db.orders.put("new", SavedOrder { name: "Peru" }))
  expect is_only_for_writers(db => write(edit db, "finale", []))
}

test "an episode that has been out is never a plain draft again" {
  hidden = SavedEpisode { ..pilot, premiere: each(:unset, :at(Moment.epoch() + 1h)) }
  expect not is_allowed("wren", :writer, db => db.episodes.put("pilot", hidden))
  withdrawn = SavedEpisode { ..hidden, was_out: true }
  expect is_allowed("wren", :writer, db => db.episodes.put("pilot", withdrawn))
  expect is_allowed("wren", :writer, db => db.episodes.put("next", SavedEpisode {
    ..hidden,
    number: 2,
  }))
}

test "a fact's episode and characters exist" {
  expect not is_allowed("wren", :writer, db => db.episodes.remove("finale"))
  expect not is_allowed("wren", :writer, db => db.characters.remove("pip"))
  expect is_allowed("wren", :writer, db => db.characters.remove("comet"))
  unmasking = SavedFact { ..twist, really_id: "nobody" }
  expect not is_allowed("wren", :writer, db => write(edit db, "finale", [unmasking]))
}

test "a script is saved under its own episode, or else it would read as empty" {
  misfiled = Private("pilot", Script { facts: [twist] })
  expect not is_allowed("wren", :writer, db => db.scripts.put("finale", misfiled))
}

test "a fact belongs to just one episode, and is there just once" {
  expect not is_allowed("wren", :writer, db => write(edit db, "finale", [belief, twist]))
  expect not is_allowed("wren", :writer, db => write(edit db, "pilot", [belief, belief]))
}

test "no two episodes have the same season and number" {
  expect not is_allowed("wren", :writer, db => db.episodes.put("remake", pilot))
  expect is_allowed("wren", :writer, db => db.episodes.put("sequel", SavedEpisode {
    ..pilot,
    season: 2,
  }))
}

test "a fact only disproves an earlier belief about the same character" {
  wrong =
    each(SavedFact { ..twist, character_id: "comet" }, SavedFact { ..twist, disproves: ["twist"] })
  expect not is_allowed("wren", :writer, db => write(edit db, "finale", [wrong]))
  expect not is_allowed("wren", :writer, db => write(edit db, "pilot", []))
  expect not is_allowed("wren", :writer, db => db.episodes.put("pilot", SavedEpisode {
    ..pilot,
    season: 2,
  }))
}

test "no airing order is given another's name, but two that were saved alike can be changed" {
  japan = SavedOrder { name: "Japan" }
  expect not is_allowed("wren", :writer, db => db.orders.put(each("new", "twin"), SavedOrder {
    name: " JAPAN",
  }))

  expect is_allowed("wren", :writer, db => db.orders.put("twin", SavedOrder { name: "Japan 2" }))
  expect is_allowed("wren", :writer, db => db.orders.remove("twin"))
  arranged = SavedOrder { ..japan, episode_ids: ["finale"] }
  expect is_allowed("wren", :writer, db => db.orders.put("twin", arranged))
}

test "only its viewer changes a checklist" {
  anns = Private("ann", Checklist {})
  expect is_allowed("ann", :viewer, db => db.checklists.put("ann", anns))
  expect not is_allowed(
    "bo",
    each(:viewer, :admin),
    db => db.checklists.put(each("ann", "bo"), anns),
  )
}
