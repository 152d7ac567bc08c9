// Loads the sample show. Its story goes in by the same mutations that a writer would use.
import calls
import server/backend { Staff, Tx }
import /share/look { Look }
import /share/story { CharacterDetails, EpisodeDetails, FactDetails }
import ./cast
import ./episodes
import ./facts
import ./orders
import ./sample_show { Part, Who, airings, beats }
import ./state { SavedOrder, State }

export mutation load(writer: Staff, edit db: State, edit tx: Tx) {
  if db.episodes.size() > 0 or db.characters.size() > 0 {
    fail calls.invalid("The sample can only be loaded while there are no episodes or characters.")
  }

  episode_ids = Part.all.map(part => {
    invariant if (old db).is_valid() { db.is_valid() }

    details = EpisodeDetails { season: part.season, number: part.number, title: part.title }
    episodes.add(writer, edit db, edit tx, details, premiere: :already_out, is_confirmed: true)
  })

  for (name, parts) in airings {
    invariant if (old db).is_valid() { db.is_valid() }

    id = state.new_id(edit tx)
    if orders.is_name_taken(db, id, name) { continue }
    db.orders.insert(id, SavedOrder {
      name,
      episode_ids: parts.map(part => episode_ids[Int(part)]),
    })
  }

  character_ids = Who.all.map(who => {
    invariant if (old db).is_valid() { db.is_valid() }

    face = Look { creature: who.creature, color: who.color, accessory: who.accessory }
    cast.add(writer, edit db, edit tx, CharacterDetails { name: who.full_name, look: face })
  })

  var fact_ids = Map<Text, Text>()
  for beat in beats {
    invariant if (old db).is_valid() { db.is_valid() }

    details = FactDetails {
      episode_id: episode_ids[Int(beat.part)],
      character_id: character_ids[Int(beat.who)],
      text: beat.text,
      really_id: beat.really.map(who => character_ids[Int(who)]),
      disproves: beat.disproves.map(
        label => fact_ids.get(label) else panic("a belief comes first")
      ),
    }

    fact_ids[beat.label] = facts.add(writer, edit db, edit tx, details)
  }
}
