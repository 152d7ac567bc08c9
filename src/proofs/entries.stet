// The steps from how entries are built to what `build` claims of them.
part of entries

spec fn is_in(cast: [Character], id: Text) -> Bool {
  any it in cast { it.id == id }
}

spec fn has_each_once(cast: [Character]) -> Bool {
  every id: Text { cast.count(it => it.id == id) <= 1 }
}

spec fn has_every_lead(cast: [Character], who: Identities) -> Bool {
  every it in cast {
    any lead in cast {
      lead.id == who.lead_of(it.id) and who.lead_of(lead.id) == lead.id
    }
  }
}

// Whether these are a lead and all who follow them.
spec fn are_followers(names: Names, cast: [Character], who: Identities) -> Bool {
  (every id: Text {
    names.has(id) == (is_in(cast, id) and who.lead_of(id) == names.lead.id)
  }) and every alias in names.aliases { alias.id != names.lead.id }
}

spec fn Entry.has_its_lines(self, known: Knowledge) -> Bool {
  @known.facts == known.facts.filter(line => line.is_about(@names()))
    and @known.crossed_out == known.crossed_out.filter(it => it.belief.is_about(@names()))
}

spec fn Line.is_about(self, names: Names) -> Bool {
  names.has(@about.id) or (@really is some(face) and names.has(face.id))
}

spec fn Knowledge.names_only(self, cast: [Character]) -> Bool {
  (every line in @facts { line.names_only(cast) })
    and every it in @crossed_out { it.belief.names_only(cast) }
}

spec fn Line.names_only(self, cast: [Character]) -> Bool {
  is_in(cast, @about.id) and if @really is some(face) { is_in(cast, face.id) }
}

spec fn Line.is_filed_under(self, lead_id: Text, who: Identities) -> Bool {
  @own_lead(who) == lead_id or @face_lead(who) == lead_id
}

spec fn Files.hold(self, cast: [Character], who: Identities, known: Knowledge) -> Bool {
  every id: Text {
    @followers.filed_under(id, cast) == cast.filter(it => who.lead_of(it.id) == id)
      and @facts.filed_under(id, known.facts)
        == known.facts.filter(line => line.is_filed_under(id, who))
      and @crossed_out.filed_under(id, known.crossed_out)
        == known.crossed_out.filter(it => it.belief.is_filed_under(id, who))
  }
}

spec fn Files.make(self, entry: Entry, cast: [Character], known: Knowledge) -> Bool {
  id = entry.lead.id
  entry.aliases == @followers.filed_under(id, cast).filter(it => it.id != id)
    and entry.known.facts == @facts.filed_under(id, known.facts)
    and entry.known.crossed_out == @crossed_out.filed_under(id, known.crossed_out)
}

proof fn filed_entry_is_whole(
  entry: Entry,
  files: Files,
  cast: [Character],
  who: Identities,
  known: Knowledge,
) {
  require files.hold(cast, who, known) and known.names_only(cast)
  require who.lead_of(entry.lead.id) == entry.lead.id and is_in(cast, entry.lead.id)
  require files.make(entry, cast, known)

  claim are_followers(entry.names(), cast, who) and entry.has_its_lines(known)

  (lead_id, names) = (entry.lead.id, entry.names())
  prove are_followers(names, cast, who)
  filter_same(known.facts, it => it.is_filed_under(lead_id, who), it => it.is_about(names))
  filter_same(
    known.crossed_out,
    it => it.belief.is_filed_under(lead_id, who),
    it => it.belief.is_about(names),
  )
}

proof fn meets_everyone_named(facts: [Fact]) {
  claim every id: Text {
    learned_from(facts).has_met(id) == facts.any(it => it.names(id))
  }
}

proof fn has_one_entry(guide: [Entry], cast: [Character], who: Identities, id: Text) {
  require guide.map(entry => entry.lead) == cast.filter(it => who.lead_of(it.id) == it.id)
  require every entry in guide { are_followers(entry.names(), cast, who) }
  require has_each_once(cast) and has_every_lead(cast, who)

  claim guide.count(entry => entry.names().has(id)) == Int(is_in(cast, id))

  if is_in(cast, id) {
    lead_id = who.lead_of(id)
    count_same(guide, entry => entry.names().has(id), entry => entry.lead.id == lead_id)
    prove guide.count(entry => entry.lead.id == lead_id)
      == guide.map(entry => entry.lead).count(it => it.id == lead_id)
    prove cast.filter(it => who.lead_of(it.id) == it.id).count(it => it.id == lead_id)
      == cast.count(it => it.id == lead_id)
    count_range(cast, it => it.id == lead_id)
  } else {
    count_range(guide, entry => entry.names().has(id))
  }
}

proof fn followers_are_one_person(
  names: Names,
  cast: [Character],
  who: Identities,
  standing: [Fact],
) {
  require are_followers(names, cast, who)
  require every fact in standing {
    if fact.really is some(face) {
      who.lead_of(fact.about.id) == who.lead_of(face.id)
        and is_in(cast, fact.about.id)
        and is_in(cast, face.id)
    }
  }

  require every side: Set<Text> {
    if never_cross(standing, side) {
      every id: Text { side.has(who.lead_of(id)) == side.has(id) }
    }
  }

  require every id: Text { who.lead_of(id) == id or is_unmasked(standing, id) }

  claim names.are_one_person(standing)

  prove every alias in names.aliases {
    names.has(alias.id) and who.lead_of(alias.id) == names.lead.id
  }

  prove names.are_linked(standing)
  prove names.leave_nobody_out(standing)
}

proof fn lines_are_facts(entry: Entry, known: Knowledge, learned: Learned) {
  require known.facts == learned.standing.map(line_for)
  require known.crossed_out.map(it => it.belief) == learned.disproved.map(line_for)
  require entry.has_its_lines(known)

  claim entry.has_its_facts(learned)

  names = entry.names()
  picking_lines(learned.standing, it => names.are_in(it), line => line.is_about(names))
  picking_lines(learned.disproved, it => names.are_in(it), line => line.is_about(names))
  picking_beliefs(known.crossed_out, line => line.is_about(names))
}

proof fn picking_an_episode(known: Knowledge, learned: Learned, id: Text) {
  require known.facts == learned.standing.map(line_for)
  require known.crossed_out.map(it => it.belief) == learned.disproved.map(line_for)

  claim known.facts.filter(line => line.episode.id == id)
    == learned.in_episode(id).standing.map(line_for)
  claim known.crossed_out.filter(it => it.belief.episode.id == id).map(it => it.belief)
    == learned.in_episode(id).disproved.map(line_for)

  picking_lines(learned.standing, it => it.episode.id == id, line => line.episode.id == id)
  picking_lines(learned.disproved, it => it.episode.id == id, line => line.episode.id == id)
  picking_beliefs(known.crossed_out, line => line.episode.id == id)
}

proof fn picking_lines(facts: [Fact], wants_fact: fn(Fact) -> Bool, wants_line: fn(Line) -> Bool) {
  require every it in facts { wants_fact(it) == wants_line(line_for(it)) }

  claim facts.map(line_for).filter(wants_line) == facts.filter(wants_fact).map(line_for)
}

proof fn picking_beliefs(crossed_out: [CrossedOut], wants_line: fn(Line) -> Bool) {
  claim crossed_out.filter(it => wants_line(it.belief)).map(it => it.belief)
    == crossed_out.map(it => it.belief).filter(wants_line)
}
