// The writers' list of episodes.
import calls { Edit, Seen }
import fields
import server/backend { Now, Staff, Tx }
import ./access
import ./continuity { SavedFact }
import ./seen { is_out }
import ./state { SavedEpisode, State }
import /share/questions { Question }
import /share/schedule { Premiere, Stage }
import /share/story { Episode, EpisodeDetails }

// `position` is the episode's place in the story, which the table sorts by.
pub data EpisodeRow {
  id: Text,
  position: Int,
  season: Int,
  number: Int,
  code: Text,
  title: Text,
  premiere: Premiere,
  stage: Stage,
  facts: Int,
  twists: Int,
  unmaskings: Int,
}

pub EpisodeRow is fields.Fields

export query list(writer: Staff, now: Now, db: State) -> List<EpisodeRow> {
  var rows = List<EpisodeRow>(), faces = Map<Text, Set<Text>>()
  for position, episode in access.episodes_with_drafts(db, writer) {
    Episode { id, season, number, title } = episode
    (premiere, script) = (access.premiere(db, writer, id), access.script(db, writer, id))
    rows.push(EpisodeRow {
      id,
      position,
      season,
      number,
      code: episode.code(),
      title,
      premiere,
      stage: access.stage(db, writer, now, id),
      facts: script.size,
      twists: count_twists(script, edit faces),
      unmaskings: script.count(it => it.really_id is not none),
    })
  }

  rows
}

// A query that reads the clock is run again every few seconds, so the costly ones leave this out.
export query stages(writer: Staff, now: Now, db: State) -> Map<Text, Stage> {
  Map.of(
    access.episodes_with_drafts(db, writer),
    it => (it.id, access.stage(db, writer, now, it.id)),
  )
}

// A twist is a fact that disproves another, as any unmasking does once its mask has had two faces.
// `faces` has those that the story has shown so far, for each mask.
fn count_twists(script: [SavedFact], edit faces: Map<Text, Set<Text>>) -> Int {
  script.count(fact => {
    face_id = fact.really_id else return not fact.disproves.is_empty()
    edit shown = faces.get_or_insert(fact.character_id, Set())
    shown.add(face_id)
    shown.size > 1 or not fact.disproves.is_empty()
  })
}

export query one(writer: Staff, db: State, id: Text) -> Episode { access.episode(db, writer, id) }

export mutation add(
  _: Staff,
  edit db: State,
  edit tx: Tx,
  details: EpisodeDetails,
  premiere: Premiere = :unset,
  is_confirmed: Bool = false,
) -> Text {
  claim if succeeds { has_same_facts(old db, db) }
  claim if succeeds { db.episodes.row(result)?.premiere == premiere }
  claim if succeeds and not is_confirmed { not is_out(db, tx.now, result) }

  id = state.new_id(edit tx)
  if db.episodes.has(id) { panic("a new id is never in use") }
  save(edit db, id, details, premiere)
  if premiere.is_out(tx.now) and not is_confirmed { fail Question.release.refusal() }
  id
}

export mutation update(
  writer: Staff,
  edit db: State,
  id: Text,
  change: Edit<EpisodeDetails>,
) -> EpisodeDetails {
  claim if succeeds { has_same_facts(old db, db) }
  claim if succeeds {
    db.episodes.row(id)?.premiere == (old db).episodes.row(id)?.premiere
      and db.episodes.row(id)?.was_out == (old db).episodes.row(id)?.was_out
  }

  details = change.over(access.episode(db, writer, id).details())
  save(edit db, id, details, access.premiere(db, writer, id))
  if not db.has_continuity() {
    fail calls.invalid("That would put a belief after the fact that disproves it.", field: "number")
  }

  details
}

export mutation delete(writer: Staff, edit db: State, seen: Seen<Episode>) {
  claim if succeeds { has_same_facts(old db, db) }

  id = seen.value.id
  seen.check_unchanged(access.episode(db, writer, id))
  if not access.script(db, writer, id).is_empty() {
    fail calls.invalid("This episode still reveals some facts. Move or delete them first.")
  }

  db.scripts.remove(id)
  db.episodes.remove(id)
}

fn save(edit db: State, id: Str, details: EpisodeDetails, premiere: Premiere) {
  EpisodeDetails { season, number, title } = details
  if db.episodes.find(it => it.place, (season, number)) is some((other_id, other))
      and other_id != id {
    fail calls.invalid("“{other.title}” already has that number.", field: "number")
  }

  was_out = db.episodes.get(id) is some(saved) and saved.was_out
  db.episodes.put(id, SavedEpisode { season, number, title, premiere, was_out })
}

// If a twist went along with its episode, what it disproved would be true again.
spec fn has_same_facts(before: State, after: State) -> Bool {
  every id: Text { after.saved_script(id) == before.saved_script(id) }
}
