// Entries are built from facts in the story's order, and the claims go by the saved rows. These
// show that the difference doesn't matter.
part of guide

import /share/disproofs { is_disproved }
import /share/story { Fact }
import ../copies { beliefs_in, say_once }

spec fn are_reordered(one: Learned, other: Learned) -> Bool {
  is_permutation(one.standing, other.standing) and is_permutation(one.disproved, other.disproved)
}

proof fn learns_the_saved_rows(db: State, user_id: Text, facts: [Fact]) {
  require is_permutation(facts, seen.facts_seen_by(db, user_id))
  require every id: Text {
    is_disproved(facts, id) == seen.knows_is_false(db, user_id, id)
  }

  claim are_reordered(learned_from(facts), learned_by(db, user_id))

  saved = seen.facts_seen_by(db, user_id)
  filter_same(
    facts,
    it => is_disproved(facts, it.id),
    it => seen.knows_is_false(db, user_id, it.id),
  )
  filter_same(
    facts,
    it => not is_disproved(facts, it.id),
    it => not seen.knows_is_false(db, user_id, it.id),
  )
  permutation_filter(facts, saved, it => seen.knows_is_false(db, user_id, it.id))
  permutation_filter(facts, saved, it => not seen.knows_is_false(db, user_id, it.id))
}

spec fn does_no_harm(shown: Entry, facts: [Fact]) -> Bool {
  (every line in shown.known.facts { not is_disproved(facts, line.id) })
    and every alias in shown.aliases { is_unmasked(facts, alias.id) }
}

proof fn exact_entry_does_no_harm(shown: Entry, facts: [Fact]) {
  require shown.has_its_facts(learned_from(facts))
  require shown.names().go_by_the_face(learned_from(facts).standing)

  claim does_no_harm(shown, facts)
}

proof fn guide_in_any_order(guide: [Entry], one: Learned, other: Learned) {
  require are_reordered(one, other) and entries.is_guide_to(guide, one)

  claim entries.is_guide_to(guide, other)

  meeting_in_any_order(one, other)
  prove every it in guide { it.names().are_one_person(other.standing) } by {
    person_in_any_order(it.names(), one.standing, other.standing)
  }

  prove every it in guide { it.has_its_facts(other) } by { entry_in_any_order(it, one, other) }
}

proof fn meeting_in_any_order(one: Learned, other: Learned) {
  require are_reordered(one, other)

  claim every id: Text { one.has_met(id) == other.has_met(id) }
}

proof fn person_in_any_order(names: Names, one: [Fact], other: [Fact]) {
  require is_permutation(one, other) and names.are_one_person(one)

  claim names.are_one_person(other)

  prove every side: Set<Text> {
    if identities.never_cross(other, side) { identities.never_cross(one, side) }
  }
}

proof fn entry_in_any_order(shown: Entry, one: Learned, other: Learned) {
  require are_reordered(one, other) and shown.has_its_facts(one)

  claim shown.has_its_facts(other)

  names = shown.names()
  permutation_filter(one.standing, other.standing, it => names.are_in(it))
  permutation_filter(one.disproved, other.disproved, it => names.are_in(it))
  lines_in_any_order(shown.known, one.about(names), other.about(names))
}

proof fn recap_in_any_order(known: Knowledge, one: Learned, other: Learned, id: Text) {
  require are_reordered(one, other) and known.shows(one.in_episode(id))

  claim known.shows(other.in_episode(id))

  permutation_filter(one.standing, other.standing, it => it.episode.id == id)
  permutation_filter(one.disproved, other.disproved, it => it.episode.id == id)
  lines_in_any_order(known, one.in_episode(id), other.in_episode(id))
}

proof fn lines_in_any_order(known: Knowledge, one: Learned, other: Learned) {
  require are_reordered(one, other) and known.shows(one)

  claim known.shows(other)

  permutation_map(one.standing, other.standing, entries.line_for)
  permutation_map(one.disproved, other.disproved, entries.line_for)
}

proof fn showing_once(shown: Knowledge, known: Knowledge, learned: Learned) {
  require known.shows(learned) and say_once(shown.facts, known.facts)
  require say_once(beliefs_in(shown.crossed_out), beliefs_in(known.crossed_out))

  claim copies.shows_once(shown, learned)

  copies.saying_in_any_order(shown.facts, known.facts, learned.standing.map(entries.line_for))
  copies.saying_in_any_order(
    beliefs_in(shown.crossed_out),
    beliefs_in(known.crossed_out),
    learned.disproved.map(entries.line_for),
  )
}

proof fn card_sums_up(card: Card, shown: Entry, guide: [Entry], learned: Learned) {
  require entries.is_guide_to(guide, learned) and guide.has(shown) and card.is_for(shown)

  claim card.names().are_one_person(learned.standing) and card.sums_up(learned)

  own = learned.about(shown.names())
  prove identical(card.names(), shown.names()) and shown.known.shows(own)
  copies.counting_in_any_order(shown.known.facts, own.standing.map(entries.line_for))
  copies.counting_in_any_order(
    beliefs_in(shown.known.crossed_out),
    own.disproved.map(entries.line_for),
  )
  count_range(guide, it => it.names().has(shown.lead.id))
  prove learned.has_met(shown.lead.id)
  prove own.standing.size + own.disproved.size > 0
  prove every line in shown.known.facts {
    any fact in own.standing { fact.text == line.text }
  }

  prove every it in shown.known.crossed_out {
    any belief in own.disproved { belief.text == it.belief.text }
  }
}
