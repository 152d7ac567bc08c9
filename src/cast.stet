// The writers' list of characters. A disguise is a character of its own.
import calls { Edit, Seen }
import unicode
import server/backend { Staff, Tx }
import /share/story { Character, CharacterDetails }
import ./access
import ./state { SavedCharacter, State }

export query list(writer: Staff, db: State) -> List<Character> { access.whole_cast(db, writer) }

export query one(writer: Staff, db: State, id: Text) -> Character {
  access.character(db, writer, id)
}

export mutation add(writer: Staff, edit db: State, edit tx: Tx, details: CharacterDetails) -> Text {
  id = state.new_id(edit tx)
  save(edit db, writer, id, details)
  id
}

export mutation update(
  writer: Staff,
  edit db: State,
  id: Text,
  change: Edit<CharacterDetails>,
) -> CharacterDetails {
  details = change.over(access.character(db, writer, id).details())
  save(edit db, writer, id, details)
  details
}

export mutation delete(writer: Staff, edit db: State, seen: Seen<Character>) {
  id = seen.value.id
  seen.check_unchanged(access.character(db, writer, id))
  if access.all_facts(db, writer).first_where(it => it.names(id)) is some(fact) {
    fail calls.invalid(
      "A fact in “{fact.episode.title}” is about this character. Delete their facts first."
    )
  }

  db.characters.remove(id)
}

// Writers pick characters by name, so two with the same one would get each other's facts.
fn save(edit db: State, writer: Staff, id: Str, details: CharacterDetails) {
  CharacterDetails { name, look } = details
  name_key = unicode.name_key(name)
  if access.whole_cast(db, writer)
      .any(it => it.id != id and unicode.name_key(it.name) == name_key) {
    fail calls.invalid("Another character already has that name.", field: "name")
  }

  db.characters.put(id, SavedCharacter { name, look })
}
