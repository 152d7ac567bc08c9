// Assembles facts from the episodes' saved scripts. This doesn't ask who wants them, so main.stet
// lets only access.stet's functions reach it.
part proofs/scripts

import server/store
import /share/disproofs { is_overturned }
import /share/story { Character, Episode, Fact }
import ./chapters {
  Chapter, are_numbered_apart, falls_with, flattened, has_each_fact, in_story_order,
  is_overturned_in, keeps_every_order, makes_up_no_order,
}
import ./continuity { SavedFact }
import ./seen { fact_for, is_overturned_within, saved_chapter, saved_facts }
import ./state { SavedCharacter, State }

// What these episodes reveal, in the story's order. Rows are only fetched by their ids, so no other
// episode is read, and nor is a character that these don't name.
pub fn facts_from(db: State, episode_ids: [Text]) -> List<Fact> {
  claim every it in result { episode_ids.has(it.episode.id) and is_in_its_script(db, it) }
  claim is_permutation(result, saved_facts(db, episode_ids))
  claim every id in episode_ids {
    if db.episodes.has(id) { has_whole_script(db, id, result) }
  }

  claim every id: Text {
    (any it in result { it.disproves.has(id) }) == any episode_id in episode_ids {
      db.episodes.has(episode_id)
        and any saved in db.saved_script(episode_id) { saved.disproves.has(id) }
    }
  }

  claim every id: Text {
    if is_overturned_within(db, episode_ids, id) { is_overturned(result, id) }
  }

  claim if db.has_unique_numbers() and are_distinct(episode_ids) {
    every id: Text {
      if is_overturned(result, id) { is_overturned_within(db, episode_ids, id) }
    }
  }

  claim are_read_from(db, episode_ids, result)

  found = episode_ids.map(id => chapter(db, id))
  told = in_story_order(found)
  facts = told.map(((source, saved)) => shown_fact(db.characters, source, saved))
  prove identical(found, episode_ids.map(id => saved_chapter(db, id)))
  prove facts == told.map(pair => fact_for(db, pair.0, pair.1))
  proof has_the_saved_facts(db, episode_ids, found, told, facts)
  proof has_the_saved_ticks(db, episode_ids, found, told, facts)
  proof keeps_the_overturned(db, episode_ids, found, told, facts)
  proof overturns_no_other(db, episode_ids, found, told, facts)
  facts
}

pub fn chapter(db: State, id: Str) -> Chapter? {
  claim identical(result, saved_chapter(db, id))

  Chapter { episode: (try db.episodes.get(id)).shown(id), facts: db.open_script(id) }
}

// Whether these facts come from the episodes' own rows and their characters', and from no others.
pub spec fn are_read_from(db: State, episode_ids: [Text], facts: [Fact]) -> Bool {
  found = episode_ids.map(id => saved_chapter(db, id))
  in_story_order(found) returns _
    and facts == in_story_order(found).map(pair => fact_for(db, pair.0, pair.1))
}

type Cast = store.Table<Text, SavedCharacter>

// This takes only the cast, so that a proof needn't ask whether it reads an episode.
fn shown_fact(cast: Cast, source: Episode, saved: SavedFact) -> Fact {
  Fact {
    id: saved.id,
    episode: source,
    about: named_character(cast, saved.character_id),
    text: saved.text,
    really: if saved.really_id is some(id) { named_character(cast, id) } else { none },
    disproves: saved.disproves,
  }
}

fn named_character(cast: Cast, id: Str) -> Character {
  saved = cast.get(id) else panic("an invariant keeps a fact's characters")
  saved.shown(id)
}
