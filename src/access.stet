// Who may see what. Queries and mutations get their rows from these functions. One that takes
// `Staff` is for writers, since the server gives that to nobody else.
import calls
import text_search
import server/backend { Staff }
import ./state { SavedCharacter, SavedEpisode, State }
import /share/story { Character, Episode }

// Every episode, in the story's order. Anyone who is signed in may see these.
pub fn episodes(db: State) -> List<Episode> {
  db.episodes.all_by(it => it.place).map(row => shown_episode(row.key(), row.value()))
}

pub fn episode(db: State, id: Str) -> Episode {
  shown_episode(id, db.episodes.get(id) else fail calls.not_found("That episode has been removed."))
}

fn shown_episode(id: Str, saved: SavedEpisode) -> Episode {
  Episode { id, season: saved.season, number: saved.number, title: saved.title }
}

// In the order of their names.
pub fn whole_cast(db: State, _writer: Staff) -> List<Character> {
  everyone = db.characters.all().map(row => shown_character(row.key(), row.value()))
  everyone.sorted_by(it => text_search.fold(it.name))
}

pub fn character(db: State, _writer: Staff, id: Str) -> Character {
  saved = db.characters.get(id) else fail calls.not_found("That character has been removed.")
  shown_character(id, saved)
}

fn shown_character(id: Str, saved: SavedCharacter) -> Character {
  Character { id, name: saved.name, look: saved.look }
}
