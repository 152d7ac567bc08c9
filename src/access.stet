// Who may see what. Queries and mutations get their rows from these functions. One that takes
// `Staff` is for writers, since the server gives that to nobody else. scripts.stet assembles the
// facts that are chosen here, and lineups.stet arranges the episodes.
import calls
import text_search
import server/backend { Staff, User }
import server/private_rows
import ./state { Checklist, SavedEpisode, SavedOrder, State }
import /share/disproofs { is_disproved, is_overturned }
import /share/schedule { Premiere, Stage }
import /share/story { Character, Episode, Fact, Order }
import ./continuity { SavedFact }
import ./scripts { are_distinct, are_read_from, facts_from, has_whole_script, is_in_its_script }
import ./seen {
  has_seen_overturned, has_seen_ticked, is_out_or_kept, knows_is_false, saved_checklist,
  saved_facts,
}

// ## Checklists

pub fn checklist(db: State, user: User) -> Checklist {
  claim identical(result, saved_checklist(db, user.id))

  stored = db.checklists.get(user.id) else return Checklist {}
  stored.read(private_rows.read_as(user.id)) else panic("a checklist is saved under its owner's id")
}

// ## Episodes

// Every episode, in the story's order.
pub fn episodes_with_drafts(db: State, _writer: Staff) -> List<Episode> {
  claim every id: Text { result.any(it => it.id == id) == db.episodes.has(id) }

  db.episodes.all_by(it => it.place).to_list().map(((id, saved)) => saved.shown(id))
}

pub fn episode(db: State, _writer: Staff, id: Str) -> Episode { saved_episode(db, id).shown(id) }

pub fn premiere(db: State, _writer: Staff, id: Str) -> Premiere { saved_episode(db, id).premiere }

// This reads no checklist, so it can't tell a writer whether anyone has kept the episode.
pub fn stage(db: State, _writer: Staff, now: Moment, id: Str) -> Stage {
  saved_episode(db, id).stage(now)
}

// The episodes that a viewer may know of. A writer has no more of them than anyone. They're in the
// order of their ids, since a proof can't tell that a walk by the index gives each just once.
pub fn episodes_out_or_kept(db: State, own: Checklist, now: Moment) -> List<Episode> {
  claim every id: Text {
    result.any(it => it.id == id) == is_out_or_kept(db, own, now, id)
  }

  claim every it in result {
    db.episodes.row(it.id) is some(saved) and it == saved.shown(it.id)
  }

  claim result.strictly_sorted((a, b) => a.id < b.id)

  rows = db.episodes.all().to_list().filter(row => is_listed(own, now, row.0, row.1))
  prove every id: Text {
    rows.any(row => row.0 == id) == is_out_or_kept(db, own, now, id)
  }

  listed = rows.map(row => row.1.shown(row.0))
  prove every i in 0..rows.size { listed[i].id == rows[i].0 }
  listed
}

// A draft gets the same refusal as an episode that doesn't exist.
pub fn check_listed(db: State, own: Checklist, now: Moment, ids: [Text]) {
  claim succeeds == every id in ids { is_out_or_kept(db, own, now, id) }

  if not ids.all(id => db.episodes.get(id) is some(saved) and is_listed(own, now, id, saved)) {
    fail no_such_episode()
  }
}

// Whoever checked an episode off before it was withdrawn keeps it.
fn is_listed(own: Checklist, now: Moment, id: Str, saved: SavedEpisode) -> Bool {
  saved.premiere.is_out(now) or own.seen.has(id)
}

pub fn seen_episode(db: State, user: User, id: Str) -> Episode {
  if not checklist(db, user).seen.has(id) {
    fail calls.forbidden("No peeking! Check that episode off once you've seen it.")
  }

  saved_episode(db, id).shown(id)
}

fn saved_episode(db: State, id: Str) -> SavedEpisode {
  db.episodes.get(id) else fail no_such_episode()
}

pub fn no_such_episode() -> calls.CallError { calls.not_found("That episode has been removed.") }

// ## Airing orders

// Anyone who is signed in may see these.
pub fn orders(db: State) -> List<Order> {
  orders_by_id(db).sorted_by(it => text_search.fold(it.name))
}

// This is only public for no_hints.stet, whose proof has to name the list before it's sorted.
pub fn orders_by_id(db: State) -> List<Order> {
  claim every order: Order {
    result.has(order) == (db.orders.row(order.id)?.name == order.name)
  }

  claim result.strictly_sorted((a, b) => a.id < b.id)

  db.orders.all().map(row => Order { id: row.key(), name: row.value().name })
}

pub fn order(db: State, id: Str) -> SavedOrder {
  db.orders.get(id) else fail calls.not_found("That airing order has been removed.")
}

// ## Characters

// In the order of their names.
pub fn whole_cast(db: State, _writer: Staff) -> List<Character> {
  everyone = db.characters.all().map(row => row.value().shown(row.key()))
  everyone.sorted_by(it => text_search.fold(it.name))
}

pub fn character(db: State, _writer: Staff, id: Str) -> Character {
  saved = db.characters.get(id) else fail calls.not_found("That character has been removed.")
  saved.shown(id)
}

// ## Facts

// All that a viewer may know.
pub fn known_facts(db: State, user: User) -> List<Fact> {
  claim every it in result { checklist(db, user).seen.has(it.episode.id) }

  // No disproof that they've seen is lost.
  claim every id: Text {
    if has_seen_ticked(db, user.id, id) {
      any it in result { it.disproves.has(id) }
    }
  }

  claim every id: Text {
    if has_seen_overturned(db, user.id, id) { is_overturned(result, id) }
  }

  // Nothing is left out or added, and nothing else is disproved.
  claim is_permutation(result, saved_facts(db, saved_checklist(db, user.id).seen.keys()))
  claim if db.has_unique_numbers() {
    every id: Text {
      if is_disproved(result, id) { knows_is_false(db, user.id, id) }
    }
  }

  // No other row has any effect, which no_spoilers.stet relies on.
  claim are_read_from(db, saved_checklist(db, user.id).seen.keys(), result)

  seen_ids = checklist(db, user).seen.keys()
  prove are_distinct(seen_ids)
  facts_from(db, seen_ids)
}

pub fn all_facts(db: State, _writer: Staff) -> List<Fact> {
  claim every id: Text {
    if db.episodes.has(id) { has_whole_script(db, id, result) }
  }

  claim every it in result { is_in_its_script(db, it) }

  facts_from(db, db.episodes.all().keys())
}

pub fn previewed_facts(db: State, _writer: Staff, watched: [Episode]) -> List<Fact> {
  facts_from(db, watched.map(it => it.id))
}

pub fn fact(db: State, writer: Staff, id: Str) -> Fact {
  claim if succeeds { result.id == id and is_in_its_script(db, result) }

  all_facts(db, writer).first_where(it => it.id == id)
    else fail calls.not_found("That fact has been removed.")
}

pub fn script(db: State, _writer: Staff, episode_id: Str) -> List<SavedFact> {
  scripts.chapter(db, episode_id)?.facts else fail no_such_episode()
}
