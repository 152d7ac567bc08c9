// Proves that nothing in a viewer's guide depends on an episode that they haven't checked off. Each
// public function changes what should be hidden, and compares the real queries' replies. Nothing
// calls them, but main.stet imports this file so that they're proved for all of their arguments.
import calls { CallError, Edit, Seen }
import error
import server/backend { Now, Staff, User }
import server/private_rows { Private }
import /share/schedule { Premiere }
import /share/story { Episode, Fact }
import ./access
import ./cards { Card }
import ./chapters { in_story_order }
import ./checklist
import ./entries { Entry }
import ./guide { Recap }
import ./premieres
import ./scripts { are_read_from }
import ./seen { fact_for, has_checked_off, saved_chapter, saved_checklist }
import ./state { Checklist, SavedCharacter, SavedEpisode, SavedOrder, Script, State }

// It makes no difference what an unseen episode reveals, what it's called, where it comes in the
// story, or whether it's there at all. In these proofs, a row that's none is deleted.
pub fn hides_episode(
  edit db: State,
  user: User,
  asked: Text,
  episode_id: Text,
  episode: SavedEpisode?,
  script: Private<Script>?,
) -> ProofOnly<Bool> fails nothing {
  proved require not has_checked_off(db, user.id, episode_id)

  claim result

  before = copy db
  if episode is some(row) {
    db.episodes.put(episode_id, row)
  } else {
    db.episodes.remove(episode_id)
  }

  if script is some(row) { db.scripts.put(episode_id, row) } else { db.scripts.remove(episode_id) }
  reply_alike(before, db, user, asked)
}

// The same goes for a character whom no seen episode names.
pub fn hides_character(
  edit db: State,
  user: User,
  asked: Text,
  character_id: Text,
  character: SavedCharacter?,
) -> ProofOnly<Bool> fails nothing {
  proved require not is_named_to(db, user.id, character_id)

  claim result

  before = copy db
  if character is some(row) {
    db.characters.put(character_id, row)
  } else {
    db.characters.remove(character_id)
  }

  reply_alike(before, db, user, asked)
}

// Setting or clearing a premiere changes no check and no guide, even if the viewer has seen that
// episode. Nor can its passing, since these queries aren't given the time.
pub fn ignores_premiere(
  edit db: State,
  user: User,
  asked: Text,
  writer: Staff,
  now: Now,
  episode_id: Text,
  change: Edit<Premiere>,
  is_confirmed: Bool,
) -> ProofOnly<Bool> fails nothing {
  claim result

  before = copy db
  _ = reply(
    () => premieres.set(writer, now, edit db, episode_id, change, is_confirmed: is_confirmed)
  )
  reply_alike(before, db, user, asked)
}

pub fn ignores_release(
  edit db: State,
  user: User,
  asked: Text,
  writer: Staff,
  now: Now,
  episode: Seen<Episode>,
) -> ProofOnly<Bool> fails nothing {
  claim result

  before = copy db
  _ = reply(() => premieres.release_now(writer, now, edit db, episode))
  reply_alike(before, db, user, asked)
}

// Writers can add, rearrange or delete any airing order, even the viewer's own, and set its dates.
pub fn ignores_order(
  edit db: State,
  user: User,
  asked: Text,
  order_id: Text,
  order: SavedOrder?,
) -> ProofOnly<Bool> fails nothing {
  claim result

  before = copy db
  if order is some(row) { db.orders.put(order_id, row) } else { db.orders.remove(order_id) }
  reply_alike(before, db, user, asked)
}

pub fn ignores_choice_of_order(
  edit db: State,
  user: User,
  asked: Text,
  order_id: Text,
) -> ProofOnly<Bool> fails nothing {
  claim result

  before = copy db
  checklist.choose_order(user, edit db, order_id) catch _ {
    return reply_alike(before, db, user, asked)
  }

  reply_alike(before, db, user, asked)
}

pub fn hides_other_checklist(
  edit db: State,
  user: User,
  asked: Text,
  other_id: Text,
  theirs: Private<Checklist>?,
) -> ProofOnly<Bool> fails nothing {
  proved require other_id != user.id

  claim result

  before = copy db
  if theirs is some(row) {
    db.checklists.put(other_id, row)
  } else {
    db.checklists.remove(other_id)
  }

  reply_alike(before, db, user, asked)
}

spec fn is_named_to(db: State, user_id: Text, character_id: Text) -> Bool {
  any id in saved_checklist(db, user_id).seen {
    saved_chapter(db, id) is some(chapter) and any saved in chapter.facts {
      saved.character_id == character_id or saved.really_id == character_id
    }
  }
}

// Whether two stores agree on what a viewer has checked off, on those episodes, and on the
// characters whom they name. They may differ in anything else.
spec fn look_alike(one: State, other: State, user_id: Text) -> Bool {
  identical(saved_checklist(one, user_id).seen, saved_checklist(other, user_id).seen)
    and every id in saved_checklist(one, user_id).seen { agree_on(one, other, id) }
}

spec fn agree_on(one: State, other: State, episode_id: Text) -> Bool {
  identical(saved_chapter(one, episode_id), saved_chapter(other, episode_id))
    and if saved_chapter(one, episode_id) is some(chapter) {
      every saved in chapter.facts {
        fact_for(one, chapter.episode, saved) == fact_for(other, chapter.episode, saved)
      }
    }
}

fn reply_alike(one: State, other: State, user: User, asked: Text) -> ProofOnly<Bool> fails nothing {
  proved require look_alike(one, other, user.id)

  claim result

  (known, also_known) = (access.known_facts(one, user), access.known_facts(other, user))
  proof read_alike(one, other, saved_checklist(one, user.id).seen.keys(), known, also_known)
  prove identical(known, also_known)
  prove has_checked_off(one, user.id, asked) == has_checked_off(other, user.id, asked)
  prove if has_checked_off(one, user.id, asked) {
    identical(saved_chapter(one, asked), saved_chapter(other, asked))
  }

  (first, second) = (Replies(one, user, asked), Replies(other, user, asked))
  prove identical(first.search, second.search)
  prove identical(first.entry, second.entry)
  prove identical(first.recap, second.recap)
  proof_only(identical(first, second))
}

proof fn read_alike(one: State, other: State, ids: [Text], known: [Fact], also_known: [Fact]) {
  require every id in ids { agree_on(one, other, id) }
  require are_read_from(one, ids, known) and are_read_from(other, ids, also_known)

  claim known == also_known

  found = ids.map(id => saved_chapter(one, id))
  prove identical(found, ids.map(id => saved_chapter(other, id)))
  if in_story_order(found) returns told {
    prove every pair in told {
      fact_for(one, pair.0, pair.1) == fact_for(other, pair.0, pair.1)
    }
  }
}

// A refusal could give something away too.
pub type Reply<T> = answered(T) | refused(CallError) | failed(error.Error)

data Replies { search: Reply<List<Card>>, entry: Reply<Entry>, recap: Reply<Recap> }

// `asked` serves as the search, the character's id and the episode's.
fn Replies.new(db: State, user: User, asked: Text) -> Replies {
  Replies {
    search: reply(() => guide.search(user, db, asked)),
    entry: reply(() => guide.entry(user, db, asked)),
    recap: reply(() => guide.recap(user, db, asked)),
  }
}

pub fn reply<T>(ask: fn() -> T fails CallError | error.Error) -> Reply<T> {
  answer = ask() catch failure {
    return match failure {
      CallError(refusal) => :refused(refusal)
      error.Error(problem) => :failed(problem)
    }
  }

  :answered(answer)
}
