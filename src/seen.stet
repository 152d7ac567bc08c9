// What a viewer has seen, for claims to speak of. This goes by the saved rows, and calls none of
// the code that it judges.
part proofs/seen

import server/private_rows
import /share/look { plain_look }
import /share/schedule { AirDate }
import /share/story { Character, Episode, Fact }
import ./chapters { Chapter, flattened, is_overturned_in }
import ./continuity { SavedFact }
import ./learned { Learned }
import ./state { Checklist, State }

pub spec fn saved_checklist(db: State, user_id: Text) -> Checklist {
  stored = db.checklists.row(user_id) else return Checklist {}
  stored.read(private_rows.read_as(stored.owner)) else Checklist {}
}

pub spec fn has_checked_off(db: State, user_id: Text, episode_id: Text) -> Bool {
  saved_checklist(db, user_id).seen.has(episode_id)
}

pub spec fn is_out(db: State, now: Moment, episode_id: Text) -> Bool {
  db.episodes.row(episode_id) is some(row)
    and (row.premiere is :already_out or (row.premiere is :at(moment) and now >= moment))
}

pub spec fn has_been_out(db: State, now: Moment, episode_id: Text) -> Bool {
  is_out(db, now, episode_id) or (db.episodes.row(episode_id) is some(row) and row.was_out)
}

pub spec fn may_know_of(db: State, user_id: Text, now: Moment, episode_id: Text) -> Bool {
  is_out_or_kept(db, saved_checklist(db, user_id), now, episode_id)
}

pub spec fn is_out_or_kept(db: State, own: Checklist, now: Moment, episode_id: Text) -> Bool {
  is_out(db, now, episode_id) or (db.episodes.has(episode_id) and own.seen.has(episode_id))
}

pub spec fn saved_air_date(db: State, order_id: Text, episode_id: Text) -> AirDate {
  order = db.orders.row(order_id) else return :with_premiere
  order.air_dates.get(episode_id) else :with_premiere
}

// The episode hasn't aired in the viewer's order, and they haven't checked it off.
pub spec fn is_waiting_for(db: State, user_id: Text, now: Moment, episode_id: Text) -> Bool {
  air_date = saved_air_date(db, saved_checklist(db, user_id).order_id, episode_id)
  not has_checked_off(db, user_id, episode_id)
    and (air_date is :not_scheduled or (air_date is :at(moment) and now < moment))
}

// All the facts of the episodes that the viewer has checked off.
pub spec fn facts_seen_by(db: State, user_id: Text) -> [Fact] {
  saved_facts(db, saved_checklist(db, user_id).seen.keys())
}

pub spec fn learned_by(db: State, user_id: Text) -> Learned {
  opaque

  facts = facts_seen_by(db, user_id)
  Learned {
    standing: facts.filter(it => not knows_is_false(db, user_id, it.id)),
    disproved: facts.filter(it => knows_is_false(db, user_id, it.id)),
  }
}

pub spec fn knows_is_false(db: State, user_id: Text, fact_id: Text) -> Bool {
  has_seen_ticked(db, user_id, fact_id) or has_seen_overturned(db, user_id, fact_id)
}

// A fact that the viewer has seen has this one ticked.
pub spec fn has_seen_ticked(db: State, user_id: Text, fact_id: Text) -> Bool {
  any episode_id in saved_checklist(db, user_id).seen {
    db.episodes.has(episode_id)
      and any saved in db.saved_script(episode_id) { saved.disproves.has(fact_id) }
  }
}

// A later fact that the viewer has seen ticks or replaces this one, or a repeat of it that they've
// seen too.
pub spec fn has_seen_overturned(db: State, user_id: Text, fact_id: Text) -> Bool {
  is_overturned_within(db, saved_checklist(db, user_id).seen.keys(), fact_id)
}

pub spec fn is_overturned_within(db: State, episode_ids: [Text], fact_id: Text) -> Bool {
  is_overturned_in(episode_ids.map(id => saved_chapter(db, id)), fact_id)
}

pub spec fn saved_facts(db: State, episode_ids: [Text]) -> [Fact] {
  found = episode_ids.map(id => saved_chapter(db, id)).filter_map(it => it)
  flattened(found).map(pair => fact_for(db, pair.0, pair.1))
}

pub spec fn saved_chapter(db: State, id: Text) -> Chapter? {
  row = try db.episodes.row(id)
  episode = Episode { id, season: row.season, number: row.number, title: row.title }
  Chapter { episode, facts: db.saved_script(id) }
}

pub spec fn fact_for(db: State, episode: Episode, saved: SavedFact) -> Fact {
  SavedFact { id, character_id, text, really_id, disproves } = saved
  really = really_id.map(it => character_for(db, it))
  Fact { id, episode, about: character_for(db, character_id), text, really, disproves }
}

// A fact's characters always exist, so the "?" is never used.
pub spec fn character_for(db: State, id: Text) -> Character {
  row = db.characters.row(id) else return Character { id, name: "?", look: plain_look }
  Character { id, name: row.name, look: row.look }
}
