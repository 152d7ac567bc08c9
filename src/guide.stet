// A viewer's own guide. Each answer is made from `access.known_facts` and nothing else.
import calls
import server/backend { User }
import ./access
import ./cards { Card }
import ./entries { Entry }
import ./state { State }

// A blank search finds every entry.
export query search(user: User, db: State, typed: Text) -> List<Card> {
  cards.search(entries.build(access.known_facts(db, user)), typed)
}

// A character whom the viewer hasn't met gets the same refusal as one who doesn't exist.
export query entry(user: User, db: State, character_id: Text) -> Entry {
  entries.build(access.known_facts(db, user)).first_where(it => it.goes_by(character_id))
    else fail calls.not_found("There's nobody like that in the episodes you've checked off.")
}
