// The shows that scenes start from.
import server/scenarios { TestClient }
import /share/story { Fact }
import ../account { joined, signed_in }
import ../cast
import ../checklist
import ../entries { Entry }
import ../episodes
import ../facts
import ../guide
import ../sample
import ../sample_show { Part, Who }
import ./viewing { watch }
import ./writing { add_character, add_episode, add_fact }

// ## The sample

// For a scene to find the sample's rows by.
pub data Show { writer: TestClient, episode_ids: List<Text>, character_ids: Map<Text, Text> }

pub fn loaded_show() -> Show {
  writer = signed_in("admin")
  writer.send(Server.sample.load())
  episode_ids = writer.send(Server.episodes.list()).map(it => it.id)
  character_ids = Map.of(writer.send(Server.cast.list()), it => (Text(it.name), it.id))
  Show { writer, episode_ids, character_ids }
}

pub fn Show.episode(self, part: Part) -> Text { @episode_ids[Int(part)] }

pub fn Show.character(self, who: Who) -> Text { @character_ids.get(who.full_name) else never }

pub const alone = "Has no family at all."

// S1 E2 says this too, and S2 E1 has only that copy ticked.
pub fn show_with_a_copy() -> Show {
  show = loaded_show()
  _ = add_fact(show.writer, show.episode(:kites), show.character(:bolt), alone)
  show
}

// ## The sample, with a finale that's a draft

// Ann has checked off all ten of the sample's episodes, and Bo none. `finale` is the id of S3 E1.
pub data NextSeason {
  show: Show,
  writer: TestClient,
  ann: TestClient,
  bo: TestClient,
  finale: Text,
}

pub fn NextSeason.new() -> NextSeason {
  (show, ann, bo) = (loaded_show(), joined("ann"), joined("bo"))
  writer = copy show.writer
  watch(ann, show, Part.all)
  finale = add_episode(writer, 1, "Rust Never Sleeps", season: 3, premiere: :unset)
  (terror, granny) = (add_character(writer, "Tin Terror"), show.character(:granny))
  _ = add_fact(writer, finale, terror, "The visor lifts.", really_id: show.character(:bolt))
  pirate = writer.send(Server.facts.beliefs(granny)).filter(it => it.text.contains("pirate queen"))
  _ = add_fact(writer, finale, granny, "Gets seasick.", disproves: pirate.map(it => it.id))
  NextSeason { show, writer, ann, bo, finale }
}

// ## A small show about who is under Shadow's hood

pub data Mystery { writer: TestClient, episode_ids: List<Text>, shadow: Text, ada: Text, ben: Text }

// Shadow is unmasked as Ada in episode 1 and as Ben in episode 2, and episode 3 is still empty.
pub fn Mystery.new() -> Mystery {
  show = Mystery.unwritten(3)
  _ = show.unmask(1, show.shadow, show.ada, "It's Ada.")
  _ = show.unmask(2, show.shadow, show.ben, "It's Ben.")
  show
}

// Shadow is unmasked as Ada in episodes 1 and 2, and episode 3 ticks just one of those.
pub fn Mystery.repeated(ticked_episode: Int) -> Mystery {
  show = Mystery.unwritten(3)
  ids = [
    show.unmask(1, show.shadow, show.ada, "It's Ada."),
    show.unmask(2, show.shadow, show.ada, "Still Ada."),
  ]
  _ = show.disprove(3, ids[ticked_episode - 1], "Isn't Ada.")
  show
}

pub fn Mystery.unwritten(episode_count: Size) -> Mystery {
  writer = signed_in("admin")
  episode_ids = List.filled_by(episode_count, i => add_episode(writer, i + 1, "Part {i + 1}"))
  (shadow, ada, ben) =
    (add_character(writer, "Shadow"), add_character(writer, "Ada"), add_character(writer, "Ben"))
  Mystery { writer, episode_ids, shadow, ada, ben }
}

pub fn Mystery.unmask(self, number: Int, mask_id: Str, face_id: Text, text: Str) -> Text {
  add_fact(@writer, @episode_ids[number - 1], mask_id, text, really_id: face_id)
}

// Adds a plain fact about Shadow.
pub fn Mystery.disprove(self, number: Int, belief_id: Text, text: Str) -> Text {
  add_fact(@writer, @episode_ids[number - 1], @shadow, text, disproves: [belief_id])
}

pub fn Mystery.fact_in(self, number: Int) -> Fact {
  @writer.send(Server.facts.in_episode(@episode_ids[number - 1]))[0].fact
}

// Writes an entry as "Lead+Alias: E3, ~E1 by E2", in which each fact goes by its episode.
pub fn Mystery.guide_after(self, seen: [Int]) -> List<Text> {
  for i, id in @episode_ids { @writer.send(Server.checklist.set_seen(id, seen.has(i + 1))) }

  @writer.send(Server.guide.search("")).map(card => {
    Entry { lead, aliases, known } = @writer.send(Server.guide.entry(card.lead.id))
    names = ([lead] + aliases).map(it => "{it.name}")
    standing = known.facts.map(it => "E{it.episode.number}")
    crossed_out = known.crossed_out.map(it => {
      "~E{it.belief.episode.number} by {it.disproved_in.map(one => "E{one.number}").join(" ")}"
    })

    "{names.join("+")}: {(standing + crossed_out).join(", ")}"
  })
}
