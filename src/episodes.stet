// The writers' list of episodes.
import calls
import server/backend { Staff, Tx }
import ./access
import ./state { SavedEpisode, State }
import ./story { Episode, EpisodeDetails }

export query list(_: Staff, db: State) -> List<Episode> { access.episodes(db) }

export mutation add(_: Staff, edit db: State, edit tx: Tx, details: EpisodeDetails) -> Text {
  id = state.new_id(edit tx)
  save(edit db, id, details)
  id
}

fn save(edit db: State, id: Str, details: EpisodeDetails) {
  EpisodeDetails { season, number, title } = details
  if db.episodes.find(it => it.place, (season, number)) is some((other_id, other))
      and other_id != id {
    fail calls.invalid("“{other.title}” already has that number.", field: "number")
  }

  db.episodes.put(id, SavedEpisode { season, number, title })
}
