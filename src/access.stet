// Who may see what. Queries and mutations get their rows from these functions. One that takes
// `Staff` is for writers, since the server gives that to nobody else.
import ./state { SavedEpisode, State }
import ./story { Episode }

// Every episode, in the story's order. Anyone who is signed in may see these.
pub fn episodes(db: State) -> List<Episode> {
  db.episodes.all_by(it => it.place).map(row => shown_episode(row.key(), row.value()))
}

fn shown_episode(id: Str, saved: SavedEpisode) -> Episode {
  Episode { id, season: saved.season, number: saved.number, title: saved.title }
}
