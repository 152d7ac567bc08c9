// The steps from how facts are read to what `facts_from` claims of the saved rows.
part of scripts

pub spec fn has_whole_script(db: State, episode_id: Text, facts: [Fact]) -> Bool {
  every saved in db.saved_script(episode_id) {
    any it in facts {
      it.id == saved.id and it.about.id == saved.character_id and it.really?.id == saved.really_id
    }
  }
}

pub spec fn is_in_its_script(db: State, fact: Fact) -> Bool {
  db.saved_script(fact.episode.id).any(it => it.id == fact.id)
}

pub spec fn are_distinct(ids: [Text]) -> Bool {
  every b in 0..ids.size {
    every a in 0..b { ids[a] != ids[b] }
  }
}

spec fn were_read(
  db: State,
  ids: [Text],
  found: [Chapter?],
  told: [(Episode, SavedFact)],
  facts: [Fact],
) -> Bool {
  identical(found, ids.map(id => saved_chapter(db, id)))
    and facts == told.map(pair => fact_for(db, pair.0, pair.1))
}

proof fn has_the_saved_facts(
  db: State,
  ids: [Text],
  found: [Chapter?],
  told: [(Episode, SavedFact)],
  facts: [Fact],
) {
  require were_read(db, ids, found, told, facts)
    and is_permutation(told, flattened(found.filter_map(it => it)))

  claim is_permutation(facts, saved_facts(db, ids))

  permutation_map(told, flattened(found.filter_map(it => it)), pair => fact_for(db, pair.0, pair.1))
}

proof fn has_the_saved_ticks(
  db: State,
  ids: [Text],
  found: [Chapter?],
  told: [(Episode, SavedFact)],
  facts: [Fact],
) {
  require were_read(db, ids, found, told, facts) and has_each_fact(told, found)

  claim every it in facts { ids.has(it.episode.id) and is_in_its_script(db, it) }
  claim every id in ids {
    if db.episodes.has(id) { has_whole_script(db, id, facts) }
  }

  claim every id: Text {
    (any it in facts { it.disproves.has(id) }) == any episode_id in ids {
      db.episodes.has(episode_id)
        and any saved in db.saved_script(episode_id) { saved.disproves.has(id) }
    }
  }

  prove every i in 0..told.size {
    facts[i].disproves == told[i].1.disproves and facts[i].episode == told[i].0
  }
}

spec fn is_overturned_as_told(told: [(Episode, SavedFact)], id: Text) -> Bool {
  any later in 0..told.size {
    any repeat in 0..later {
      any belief in 0..later {
        told[repeat].1.id == id and falls_with(told[repeat].1, told[belief].1, told[later].1)
      }
    }
  }
}

proof fn overturns_alike(db: State, told: [(Episode, SavedFact)], facts: [Fact]) {
  require facts == told.map(pair => fact_for(db, pair.0, pair.1))

  claim every id: Text { is_overturned(facts, id) == is_overturned_as_told(told, id) }

  prove every i in 0..told.size {
    facts[i].id == told[i].1.id
      and facts[i].about.id == told[i].1.character_id
      and facts[i].really?.id == told[i].1.really_id
      and facts[i].disproves == told[i].1.disproves
      and facts[i].text == told[i].1.text
  }
}

proof fn keeps_the_overturned(
  db: State,
  ids: [Text],
  found: [Chapter?],
  told: [(Episode, SavedFact)],
  facts: [Fact],
) {
  require were_read(db, ids, found, told, facts) and keeps_every_order(told, found)

  claim every id: Text {
    if is_overturned_within(db, ids, id) { is_overturned(facts, id) }
  }

  overturns_alike(db, told, facts)
  prove every id: Text {
    if is_overturned_in(found, id) { is_overturned_as_told(told, id) }
  }
}

proof fn overturns_no_other(
  db: State,
  ids: [Text],
  found: [Chapter?],
  told: [(Episode, SavedFact)],
  facts: [Fact],
) {
  require were_read(db, ids, found, told, facts)
  require if are_numbered_apart(found) { makes_up_no_order(told, found) }

  claim if db.has_unique_numbers() and are_distinct(ids) {
    every id: Text {
      if is_overturned(facts, id) { is_overturned_within(db, ids, id) }
    }
  }

  if not (db.has_unique_numbers() and are_distinct(ids)) { return }
  prove are_numbered_apart(found)
  overturns_alike(db, told, facts)
  prove every id: Text {
    if is_overturned_as_told(told, id) { is_overturned_in(found, id) }
  }
}
