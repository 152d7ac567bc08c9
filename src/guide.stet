// A viewer's own guide. Each answer is made only from the episodes that they've checked off.
//
// The queries' claims are promises, and go by the saved rows. Those that say just what an answer
// holds need the story's order to have no ties, so they begin with `has_unique_numbers`, which
// state.stet proves of every store. Any after those rule out a harm that the end of this file
// defines.
part proofs/guide

import calls
import server/backend { User }
import /share/searching { search_words }
import /share/story { Character, Episode }
import ./access
import ./cards { Card }
import ./copies
import ./entries { Entry, Knowledge, learned_from }
import ./identities { is_unmasked }
import ./learned { Learned, Names }
import ./seen { has_checked_off, learned_by }
import ./state { State }

// A blank search finds every entry.
export query search(user: User, db: State, typed: Text) -> List<Card> {
  spec learned = learned_by(db, user.id)
  claim succeeds
  claim if db.has_unique_numbers() and succeeds {
    every card in result {
      card.names().are_one_person(learned.standing) and card.sums_up(learned)
    }
  }

  // Nobody has two cards, and nobody has one before they've been met.
  claim if db.has_unique_numbers() and succeeds {
    every id: Text {
      result.count(card => card.names().has(id)) <= Int(learned.has_met(id))
    }
  }

  claim if db.has_unique_numbers() and succeeds and search_words(typed).is_empty() {
    every id: Text {
      if learned.has_met(id) {
        any card in result { card.names().has(id) }
      }
    }
  }

  claim if succeeds {
    every card in result { are_all_masks(db, user, card.aliases) }
  }

  guide = own_entries(db, user)
  found = cards.search(guide, typed)
  prove every card in found {
    every it in guide {
      if db.has_unique_numbers() and card.is_for(it) {
        card.names().are_one_person(learned.standing) and card.sums_up(learned)
      }
    }
  } by {
    card_sums_up(card, it, guide, learned)
  }

  found
}

// A character whom the viewer hasn't met gets the same refusal as one who doesn't exist.
export query entry(user: User, db: State, character_id: Text) -> Entry {
  spec learned = learned_by(db, user.id)
  claim if db.has_unique_numbers() { succeeds == learned.has_met(character_id) }
  claim if db.has_unique_numbers() and succeeds {
    result.names().has(character_id)
      and result.names().are_one_person(learned.standing)
      and copies.shows_once(result.known, learned.about(result.names()))
  }

  claim if succeeds { nothing_disproved(db, user, result.known) }
  claim if succeeds { are_all_masks(db, user, result.aliases) }

  found = own_entries(db, user).first_where(it => it.goes_by(character_id))
    else fail calls.not_found("There's nobody like that in the episodes you've checked off.")
  shown = copies.shorten(found)
  prove if db.has_unique_numbers() {
    copies.shows_once(shown.known, learned.about(found.names()))
  } by {
    showing_once(shown.known, found.known, learned.about(found.names()))
  }

  shown
}

pub data Recap { episode: Episode, known: Knowledge }

// What one episode revealed, in the light of all the others that the viewer has seen.
export query recap(user: User, db: State, episode_id: Text) -> Recap {
  claim succeeds == (has_checked_off(db, user.id, episode_id) and db.episodes.has(episode_id))
  claim if db.has_unique_numbers() and succeeds {
    result.known.shows(learned_by(db, user.id).in_episode(episode_id))
  }

  claim if succeeds { nothing_disproved(db, user, result.known) }

  episode = access.seen_episode(db, user, episode_id)
  facts = access.known_facts(db, user)
  known = entries.revealed_in(facts, episode_id)
  prove if db.has_unique_numbers() {
    known.shows(learned_by(db, user.id).in_episode(episode_id))
  } by {
    learns_the_saved_rows(db, user.id, facts)
    recap_in_any_order(known, learned_from(facts), learned_by(db, user.id), episode_id)
  }

  Recap { episode, known }
}

// These claims are steps toward those of `search` and `entry`.
fn own_entries(db: State, user: User) -> List<Entry> {
  claim if db.has_unique_numbers() { entries.is_guide_to(result, learned_by(db, user.id)) }
  claim every it in result { nothing_disproved(db, user, it.known) }
  claim every it in result { are_all_masks(db, user, it.aliases) }

  facts = access.known_facts(db, user)
  guide = entries.build(facts)
  prove every it in guide { does_no_harm(it, facts) } by { exact_entry_does_no_harm(it, facts) }
  prove if db.has_unique_numbers() { entries.is_guide_to(guide, learned_by(db, user.id)) } by {
    learns_the_saved_rows(db, user.id, facts)
    guide_in_any_order(guide, learned_from(facts), learned_by(db, user.id))
  }

  guide
}

// ## Two harms
//
// These add two things to the exact claims. They hold even if two episodes share a number, and they
// don't go through `Learned` or `Names`, so a slip in those couldn't hide either harm.

// Whatever else is checked off, and whenever it was, a disproved belief isn't given as a fact.
spec fn nothing_disproved(db: State, user: User, known: Knowledge) -> Bool {
  every line in known.facts { not seen.knows_is_false(db, user.id, line.id) }
}

// An entry has one lead, so two people whom the viewer hasn't seen unmasked never share it.
spec fn are_all_masks(db: State, user: User, aliases: [Character]) -> Bool {
  every alias in aliases { is_unmasked(seen.facts_seen_by(db, user.id), alias.id) }
}
