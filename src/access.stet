// Who may see what. Queries and mutations get their rows from these functions. One that takes
// `Staff` is for writers, since the server gives that to nobody else.
import calls
import text_search
import server/backend { Staff, User }
import server/private_rows
import server/store
import ./state { Checklist, SavedCharacter, SavedEpisode, SavedOrder, State }
import /share/story { Character, Episode, Fact, Order }
import ./chapters { Chapter, in_story_order, is_replaced_in, keeps_order }
import ./continuity { SavedFact }
import ./disproofs { is_replaced }
import ./seen { saved_checklist }

// ## Checklists

pub fn checklist(db: State, user: User) -> Checklist {
  claim identical(result, saved_checklist(db, user.id))

  stored = db.checklists.get(user.id) else return Checklist {}
  stored.read(private_rows.read_as(user.id)) else panic("a checklist is saved under its owner's id")
}

// ## Episodes

// Every episode, in the story's order. Anyone who is signed in may see these.
pub fn episodes(db: State) -> List<Episode> {
  claim every id: Text { result.any(it => it.id == id) == db.episodes.has(id) }

  db.episodes.all_by(it => it.place).to_list().map(((id, saved)) => shown_episode(id, saved))
}

pub fn episode(db: State, id: Str) -> Episode {
  shown_episode(id, db.episodes.get(id) else fail calls.not_found("That episode has been removed."))
}

pub fn seen_episode(db: State, user: User, id: Str) -> Episode {
  if not checklist(db, user).seen.has(id) {
    fail calls.forbidden("No peeking! Check that episode off once you've seen it.")
  }

  episode(db, id)
}

fn shown_episode(id: Str, saved: SavedEpisode) -> Episode {
  Episode { id, season: saved.season, number: saved.number, title: saved.title }
}

// ## Airing orders
// Anyone who is signed in may see these too.

pub fn orders(db: State) -> List<Order> {
  all = db.orders.all().map(row => Order { id: row.key(), name: row.value().name })
  all.sorted_by(it => text_search.fold(it.name))
}

pub fn order(db: State, id: Str) -> SavedOrder {
  db.orders.get(id) else fail calls.not_found("That airing order has been removed.")
}

// Episodes that the order hasn't placed go last. If there's no such order, that's all of them.
pub fn episodes_as_aired(db: State, order_id: Str) -> List<Episode> {
  placed = Set.of(db.orders.get(order_id)?.episode_ids else [])
  episodes(db).sorted_by(it => placed.position(it.id) else placed.size)
}

// ## Characters

// In the order of their names.
pub fn whole_cast(db: State, _writer: Staff) -> List<Character> {
  everyone = db.characters.all().map(row => shown_character(row.key(), row.value()))
  everyone.sorted_by(it => text_search.fold(it.name))
}

pub fn character(db: State, _writer: Staff, id: Str) -> Character {
  saved = db.characters.get(id) else fail calls.not_found("That character has been removed.")
  shown_character(id, saved)
}

fn shown_character(id: Str, saved: SavedCharacter) -> Character {
  Character { id, name: saved.name, look: saved.look }
}

// ## Facts

// All that a viewer may know.
pub fn known_facts(db: State, user: User) -> List<Fact> {
  claim every it in result { checklist(db, user).seen.has(it.episode.id) }
  claim every id: Text {
    if has_seen_disproved(db, user, id) {
      any it in result { it.disproves.has(id) }
    }
  }

  claim every id: Text {
    if has_seen_replaced(db, user, id) { is_replaced(result, id) }
  }

  facts_from(db, checklist(db, user).seen.keys())
}

// This goes by the saved rows, and not by what a guide makes of them.
pub spec fn has_seen_disproved(db: State, user: User, fact_id: Text) -> Bool {
  any episode_id in checklist(db, user).seen {
    db.episodes.has(episode_id)
      and any saved in db.open_script(episode_id) { saved.disproves.has(fact_id) }
  }
}

// So does this: a later fact that the viewer has seen unmasks the same character as someone else.
pub spec fn has_seen_replaced(db: State, user: User, fact_id: Text) -> Bool {
  any first_id in checklist(db, user).seen {
    any second_id in checklist(db, user).seen {
      chapter(db, first_id) is some(first)
        and chapter(db, second_id) is some(second)
        and is_replaced_in(first, second, fact_id)
    }
  }
}

pub fn all_facts(db: State, _writer: Staff) -> List<Fact> {
  facts_from(db, db.episodes.all().keys())
}

pub fn previewed_facts(db: State, _writer: Staff, watched: [Episode]) -> List<Fact> {
  facts_from(db, watched.map(it => it.id))
}

pub fn fact(db: State, writer: Staff, id: Str) -> Fact {
  all_facts(db, writer).first_where(it => it.id == id)
    else fail calls.not_found("That fact has been removed.")
}

pub fn script(db: State, _writer: Staff, episode_id: Str) -> List<SavedFact> {
  chapter(db, episode_id)?.facts else fail calls.not_found("That episode has been removed.")
}

fn chapter(db: State, id: Str) -> Chapter? {
  Chapter { episode: shown_episode(id, try db.episodes.get(id)), facts: db.open_script(id) }
}

// What these episodes reveal, in the story's order. Rows are only fetched by their ids, so no other
// episode is read, and nor is a character that these don't name.
fn facts_from(db: State, episode_ids: [Text]) -> List<Fact> {
  claim every it in result { episode_ids.has(it.episode.id) }
  claim every id in episode_ids {
    if db.episodes.has(id) {
      every saved in db.open_script(id) {
        any it in result { it.id == saved.id and it.disproves == saved.disproves }
      }
    }
  }

  claim every first_id in episode_ids {
    every second_id in episode_ids {
      if chapter(db, first_id) is some(first) and chapter(db, second_id) is some(second) {
        every id: Text {
          if is_replaced_in(first, second, id) { is_replaced(result, id) }
        }
      }
    }
  }

  told = in_story_order(episode_ids.map(id => chapter(db, id)))
  facts = told.map(((source, saved)) => shown_fact(db.characters, source, saved))
  prove every i in 0..told.size {
    facts[i].id == told[i].1.id
      and facts[i].about.id == told[i].1.character_id
      and facts[i].really?.id == told[i].1.really_id
  }

  prove every first_id in episode_ids {
    every second_id in episode_ids {
      if chapter(db, first_id) is some(first) and chapter(db, second_id) is some(second) {
        keeps_order(told, first, second)
      }
    }
  }

  facts
}

type Cast = store.Table<Text, SavedCharacter>

// This takes only the cast, so that a proof needn't ask whether it reads an episode.
fn shown_fact(cast: Cast, source: Episode, saved: SavedFact) -> Fact {
  Fact {
    id: saved.id,
    episode: source,
    about: named_character(cast, saved.character_id),
    text: saved.text,
    really: if saved.really_id is some(id) { named_character(cast, id) } else { none },
    disproves: saved.disproves,
  }
}

fn named_character(cast: Cast, id: Str) -> Character {
  shown_character(id, cast.get(id) else panic("an invariant keeps a fact's characters"))
}
