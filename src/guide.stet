// A viewer's own guide. Each answer is made only from the episodes that they've checked off.
import calls
import server/backend { User }
import /share/story { Character, Episode }
import ./access
import ./cards { Card }
import ./entries { Entry, Knowledge }
import ./identities { is_unmasked }
import ./seen
import ./state { State }

// A blank search finds every entry.
export query search(user: User, db: State, typed: Text) -> List<Card> {
  claim if succeeds {
    every card in result { are_all_masks(db, user, card.aliases) }
  }

  cards.search(entries.build(access.known_facts(db, user)), typed)
}

// A character whom the viewer hasn't met gets the same refusal as one who doesn't exist.
export query entry(user: User, db: State, character_id: Text) -> Entry {
  claim if succeeds { nothing_disproved(db, user, result.known) }
  claim if succeeds { are_all_masks(db, user, result.aliases) }

  entries.build(access.known_facts(db, user)).first_where(it => it.goes_by(character_id))
    else fail calls.not_found("There's nobody like that in the episodes you've checked off.")
}

pub data Recap { episode: Episode, known: Knowledge }

// What one episode revealed, in the light of all the others that the viewer has seen.
export query recap(user: User, db: State, episode_id: Text) -> Recap {
  claim if succeeds { nothing_disproved(db, user, result.known) }

  episode = access.seen_episode(db, user, episode_id)
  known = Knowledge(access.known_facts(db, user))
  Recap { episode, known: known.only(line => line.episode.id == episode_id) }
}

// Whatever else is checked off, and whenever it was, a disproved belief isn't given as a fact.
spec fn nothing_disproved(db: State, user: User, known: Knowledge) -> Bool {
  every line in known.facts {
    not seen.has_seen_disproved(db, user.id, line.id)
      and not seen.has_seen_replaced(db, user.id, line.id)
  }
}

// An entry has one lead, so two people whom the viewer hasn't seen unmasked never share it.
spec fn are_all_masks(db: State, user: User, aliases: [Character]) -> Bool {
  every alias in aliases { is_unmasked(access.known_facts(db, user), alias.id) }
}
