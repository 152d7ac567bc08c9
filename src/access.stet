// Who may see what. Queries and mutations get their rows from these functions. One that takes
// `Staff` is for writers, since the server gives that to nobody else.
import calls
import text_search
import server/backend { Staff, User }
import server/private_rows
import ./state { Checklist, SavedEpisode, SavedOrder, State }
import /share/disproofs { is_disproved, is_overturned }
import /share/schedule { AirDate, Airing, Premiere, Stage }
import /share/story { Character, Episode, Fact, Order }
import ./continuity { SavedFact }
import ./scripts { are_distinct, are_read_from, facts_from, has_whole_script, is_in_its_script }
import ./seen {
  has_seen_overturned, has_seen_ticked, is_out_or_kept, knows_is_false, saved_air_date,
  saved_checklist, saved_facts,
}

// ## Checklists

pub fn checklist(db: State, user: User) -> Checklist {
  claim identical(result, saved_checklist(db, user.id))

  stored = db.checklists.get(user.id) else return Checklist {}
  stored.read(private_rows.read_as(user.id)) else panic("a checklist is saved under its owner's id")
}

// ## Episodes

// Every episode, drafts included, in the story's order.
pub fn episodes(db: State, _writer: Staff) -> List<Episode> {
  claim every id: Text { result.any(it => it.id == id) == db.episodes.has(id) }

  db.episodes.all_by(it => it.place).to_list().map(((id, saved)) => saved.shown(id))
}

pub fn episode(db: State, _writer: Staff, id: Str) -> Episode { saved_episode(db, id).shown(id) }

pub fn premiere(db: State, _writer: Staff, id: Str) -> Premiere { saved_episode(db, id).premiere }

// This reads no checklist, so it can't tell a writer whether anyone has kept the episode.
pub fn stage(db: State, _writer: Staff, now: Moment, id: Str) -> Stage {
  saved_episode(db, id).stage(now)
}

// The episodes that a viewer may know of, as they air in their order. A writer has no more of them
// than anyone.
pub fn listed_airings(db: State, own: Checklist, now: Moment) -> List<Airing> {
  claim every id: Text {
    result.any(it => it.episode.id == id) == is_out_or_kept(db, own, now, id)
  }

  claim every it in result {
    it.air_date == saved_air_date(db, own.order_id, it.episode.id)
  }

  with_air_dates(db, own.order_id, listed_episodes(db, own, now))
}

pub fn listed_episodes(db: State, own: Checklist, now: Moment) -> List<Episode> {
  claim every id: Text {
    result.any(it => it.id == id) == is_out_or_kept(db, own, now, id)
  }

  rows = listed_rows(db, own, now)
  in_story = rows.map(row => row.1.shown(row.0)).sorted_by(it => (it.season, it.number))
  prove every id: Text {
    in_story.any(it => it.id == id) == rows.any(row => row.0 == id)
  }

  as_aired(db, own.order_id, in_story)
}

// This goes by id, since a proof can't tell that a walk by the index gives each episode just once.
pub fn listed_rows(db: State, own: Checklist, now: Moment) -> List<(Text, SavedEpisode)> {
  claim every id: Text {
    result.any(row => row.0 == id) == is_out_or_kept(db, own, now, id)
  }

  claim every row in result { identical(db.episodes.row(row.0), some(row.1)) }
  claim result.strictly_sorted((a, b) => a.0 < b.0)

  db.episodes.all().to_list().filter(row => is_listed(own, now, row.0, row.1))
}

// A draft gets the same refusal as an episode that doesn't exist.
pub fn check_listed(db: State, own: Checklist, now: Moment, ids: [Text]) {
  claim succeeds == every id in ids { is_out_or_kept(db, own, now, id) }

  if not ids.all(id => db.episodes.get(id) is some(saved) and is_listed(own, now, id, saved)) {
    fail no_such_episode()
  }
}

// Those of these episodes that have aired in the viewer's order. A draft is refused whatever its
// air date, since to leave it out would tell it from a made-up id.
pub fn aired_among(db: State, own: Checklist, now: Moment, ids: [Text]) -> List<Text> {
  claim if succeeds {
    result == ids.filter(id => saved_air_date(db, own.order_id, id).has_come(now))
  }

  check_listed(db, own, now, ids)
  dates = air_dates(db, own.order_id)
  ids.filter(id => air_date_in(dates, id).has_come(now))
}

// Whoever checked an episode off before it was withdrawn keeps it.
fn is_listed(own: Checklist, now: Moment, id: Str, saved: SavedEpisode) -> Bool {
  saved.premiere.is_out(now) or own.seen.has(id)
}

pub fn seen_episode(db: State, user: User, id: Str) -> Episode {
  if not checklist(db, user).seen.has(id) {
    fail calls.forbidden("No peeking! Check that episode off once you've seen it.")
  }

  saved_episode(db, id).shown(id)
}

fn saved_episode(db: State, id: Str) -> SavedEpisode {
  db.episodes.get(id) else fail no_such_episode()
}

pub fn no_such_episode() -> calls.CallError { calls.not_found("That episode has been removed.") }

// ## Airing orders

// Anyone who is signed in may see these.
pub fn orders(db: State) -> List<Order> {
  orders_by_id(db).sorted_by(it => text_search.fold(it.name))
}

pub fn orders_by_id(db: State) -> List<Order> {
  claim every order: Order {
    result.has(order) == (db.orders.row(order.id)?.name == order.name)
  }

  claim result.strictly_sorted((a, b) => a.id < b.id)

  db.orders.all().map(row => Order { id: row.key(), name: row.value().name })
}

pub fn order(db: State, id: Str) -> SavedOrder {
  db.orders.get(id) else fail calls.not_found("That airing order has been removed.")
}

pub fn airings(db: State, writer: Staff, order_id: Str) -> List<Airing> {
  with_air_dates(db, order_id, episodes_as_aired(db, writer, order_id))
}

pub fn air_date(db: State, _writer: Staff, order_id: Str, episode_id: Str) -> AirDate {
  air_date_in(air_dates(db, order_id), episode_id)
}

fn with_air_dates(db: State, order_id: Str, shown: [Episode]) -> List<Airing> {
  claim result
    == shown.map(episode => Airing { episode, air_date: saved_air_date(db, order_id, episode.id) })

  dates = air_dates(db, order_id)
  shown.map(episode => Airing { episode, air_date: air_date_in(dates, episode.id) })
}

// The story's order has none.
fn air_dates(db: State, order_id: Str) -> Map<Text, AirDate> {
  db.orders.get(order_id)?.air_dates else Map()
}

fn air_date_in(dates: Map<Text, AirDate>, episode_id: Str) -> AirDate {
  dates.get(episode_id) else :with_premiere
}

pub fn episodes_as_aired(db: State, writer: Staff, order_id: Str) -> List<Episode> {
  as_aired(db, order_id, episodes(db, writer))
}

// Episodes that the order hasn't placed go last. If there's no such order, that's all of them.
fn as_aired(db: State, order_id: Str, in_story: [Episode]) -> List<Episode> {
  claim every id: Text {
    result.any(it => it.id == id) == in_story.any(it => it.id == id)
  }

  placed = Set.of(db.orders.get(order_id)?.episode_ids else [])
  in_story.sorted_by(it => placed.position(it.id) else placed.size)
}

// ## Characters

// In the order of their names.
pub fn whole_cast(db: State, _writer: Staff) -> List<Character> {
  everyone = db.characters.all().map(row => row.value().shown(row.key()))
  everyone.sorted_by(it => text_search.fold(it.name))
}

pub fn character(db: State, _writer: Staff, id: Str) -> Character {
  saved = db.characters.get(id) else fail calls.not_found("That character has been removed.")
  saved.shown(id)
}

// ## Facts

// All that a viewer may know.
pub fn known_facts(db: State, user: User) -> List<Fact> {
  claim every it in result { checklist(db, user).seen.has(it.episode.id) }
  claim every id: Text {
    if has_seen_ticked(db, user.id, id) {
      any it in result { it.disproves.has(id) }
    }
  }

  claim every id: Text {
    if has_seen_overturned(db, user.id, id) { is_overturned(result, id) }
  }

  // Nothing is left out or added, and nothing else is disproved.
  claim is_permutation(result, saved_facts(db, saved_checklist(db, user.id).seen.keys()))
  claim if db.has_unique_numbers() {
    every id: Text {
      if is_disproved(result, id) { knows_is_false(db, user.id, id) }
    }
  }

  claim are_read_from(db, saved_checklist(db, user.id).seen.keys(), result)

  seen_ids = checklist(db, user).seen.keys()
  prove are_distinct(seen_ids)
  facts_from(db, seen_ids)
}

pub fn all_facts(db: State, _writer: Staff) -> List<Fact> {
  claim every id: Text {
    if db.episodes.has(id) { has_whole_script(db, id, result) }
  }

  claim every it in result { is_in_its_script(db, it) }

  facts_from(db, db.episodes.all().keys())
}

pub fn previewed_facts(db: State, _writer: Staff, watched: [Episode]) -> List<Fact> {
  facts_from(db, watched.map(it => it.id))
}

pub fn fact(db: State, writer: Staff, id: Str) -> Fact {
  claim if succeeds { result.id == id and is_in_its_script(db, result) }

  all_facts(db, writer).first_where(it => it.id == id)
    else fail calls.not_found("That fact has been removed.")
}

pub fn script(db: State, _writer: Staff, episode_id: Str) -> List<SavedFact> {
  scripts.chapter(db, episode_id)?.facts else fail no_such_episode()
}
