// Who may see what. Queries and mutations get their rows from these functions. One that takes
// `Staff` is for writers, since the server gives that to nobody else.
import calls
import ./state { SavedEpisode, State }
import /share/story { Episode }

// Every episode, in the story's order. Anyone who is signed in may see these.
pub fn episodes(db: State) -> List<Episode> {
  db.episodes.all_by(it => it.place).map(row => shown_episode(row.key(), row.value()))
}

pub fn episode(db: State, id: Str) -> Episode {
  shown_episode(id, db.episodes.get(id) else fail calls.not_found("That episode has been removed."))
}

fn shown_episode(id: Str, saved: SavedEpisode) -> Episode {
  Episode { id, season: saved.season, number: saved.number, title: saved.title }
}
