// Proves that nothing in a viewer's guide depends on an episode that they haven't checked off. Each
// function asks the real queries, changes what should be hidden, and asks again. Nothing calls
// them, but main.stet imports this file so that they're proved for all of their arguments.
import calls { CallError }
import error
import server/backend { User }
import server/private_rows { Private }
import ./access
import ./cards { Card }
import ./entries { Entry }
import ./guide { Recap }
import ./state { SavedCharacter, SavedEpisode, Script, State }

// It makes no difference what an unseen episode reveals, what it's called, where it comes in the
// story, or whether it was there before.
pub fn hides_episode(
  edit db: State,
  user: User,
  asked: Text,
  episode_id: Text,
  episode: SavedEpisode,
  script: Private<Script>,
) -> ProofOnly<Bool> fails nothing {
  claim result

  if access.checklist(db, user).seen.has(episode_id) { return proof_only(true) }
  known = access.known_facts(db, user)
  before = Replies(db, user, asked)
  db.episodes.put(episode_id, episode)
  db.scripts.put(episode_id, script)
  still_known = access.known_facts(db, user)
  prove identical(known, still_known)
  after = Replies(db, user, asked)
  prove identical(before.search, after.search)
  prove identical(before.entry, after.entry)
  proof_only(identical(before, after))
}

// The same goes for a character whom no seen episode names.
pub fn hides_character(
  edit db: State,
  user: User,
  asked: Text,
  character_id: Text,
  character: SavedCharacter,
) -> ProofOnly<Bool> fails nothing {
  claim result

  if access.known_facts(db, user).any(it => it.names(character_id)) { return proof_only(true) }
  known = access.known_facts(db, user)
  before = Replies(db, user, asked)
  db.characters.put(character_id, character)
  still_known = access.known_facts(db, user)
  prove identical(known, still_known)
  after = Replies(db, user, asked)
  prove identical(before.search, after.search)
  prove identical(before.entry, after.entry)
  proof_only(identical(before, after))
}

// A refusal could give something away too.
type Reply<T> = answered(T) | refused(CallError) | failed(error.Error)

data Replies { search: Reply<List<Card>>, entry: Reply<Entry>, recap: Reply<Recap> }

// `asked` serves as the search, the character's id and the episode's.
fn Replies.new(db: State, user: User, asked: Text) -> Replies {
  Replies {
    search: reply(() => guide.search(user, db, asked)),
    entry: reply(() => guide.entry(user, db, asked)),
    recap: reply(() => guide.recap(user, db, asked)),
  }
}

fn reply<T>(ask: fn() -> T fails CallError | error.Error) -> Reply<T> {
  answer = ask() catch failure {
    return match failure {
      CallError(refusal) => :refused(refusal)
      error.Error(problem) => :failed(problem)
    }
  }

  :answered(answer)
}
