// Turns the facts that a viewer knows into the entries of their guide. Nothing here can read the
// store, so an entry depends on those facts alone.
import /share/story { Character, Episode, Fact }
import ./identities { Identities, is_unmasked, never_cross, show_two_faces }

// A fact as a viewer is sent it, which doesn't say whether it disproves anything.
pub data Line { key id: Text, episode: Episode, about: Character, text: Text, really: Character? }

pub fn Line.new(fact: Fact) -> Line {
  Line {
    id: fact.id,
    episode: fact.episode,
    about: fact.about,
    text: fact.text,
    really: fact.really,
  }
}

// This leaves out what the corrections say, since they may have been disproved in their turn.
pub data CrossedOut { belief: Line, disproved_in: List<Episode> }

// Facts, sorted into those that still stand and those that don't.
pub data Knowledge { facts: List<Line>, crossed_out: List<CrossedOut> }

pub fn Knowledge.new(facts: [Fact]) -> Knowledge {
  // A belief that any known fact disproves is never given as a fact.
  claim every line in result.facts { not is_disproved(facts, line.id) }

  Knowledge { facts: still_standing(facts).map(it => Line(it)), crossed_out: cross_out(facts) }
}

pub data Entry { lead: Character, aliases: List<Character>, known: Knowledge }

// `facts` is in the story's order. The order in which they were learned makes no difference.
pub fn build(facts: [Fact]) -> List<Entry> {
  // A belief that any known fact disproves is never given as a fact.
  claim every entry in result {
    every line in entry.known.facts { not is_disproved(facts, line.id) }
  }

  // Every other name in an entry has been unmasked, so two people who haven't never share one.
  claim every entry in result {
    every alias in entry.aliases { is_unmasked(facts, alias.id) }
  }

  // Two names only share an entry if unmaskings that still stand lead from one to the other.
  claim every side: Set<Text> {
    if never_cross(still_standing(facts), side) {
      every entry in result {
        every alias in entry.aliases { side.has(alias.id) == side.has(entry.lead.id) }
      }
    }
  }

  // An unmasking that still stands leaves no entry with one of its names and not the other.
  claim every fact in facts {
    if fact.really is some(other) and not is_disproved(facts, fact.id) {
      every entry in result { entry.goes_by(fact.about.id) == entry.goes_by(other.id) }
    }
  }

  known = Knowledge(facts)
  who = identities.revealed_by(still_standing(facts))
  cast = everyone_named(facts)
  prove every fact in facts {
    if fact.really is some(other) and not is_disproved(facts, fact.id) {
      who.lead_of(fact.about.id) == who.lead_of(other.id)
        and cast.any(it => it.id == fact.about.id)
        and cast.any(it => it.id == other.id)
    }
  }

  group(cast, who, known)
}

// Gives an entry to each lead in the cast.
fn group(cast: [Character], who: Identities, known: Knowledge) -> List<Entry> {
  claim every entry in result {
    every line in entry.known.facts { known.facts.any(it => it.id == line.id) }
  }

  claim every entry in result {
    every alias in entry.aliases { who.lead_of(alias.id) == entry.lead.id }
  }

  claim every entry in result {
    every it in cast {
      entry.goes_by(it.id) == (who.lead_of(it.id) == entry.lead.id)
    }
  }

  leads = cast.filter(it => who.lead_of(it.id) == it.id)
  leads.map(lead => entry_for(lead, cast, who, known))
}

pub spec fn is_disproved(facts: [Fact], id: Text) -> Bool {
  is_replaced(facts, id) or any fact in facts { fact.disproves.has(id) }
}

// A mask has one face, so an unmasking is replaced by a later one that shows someone else.
pub spec fn is_replaced(facts: [Fact], id: Text) -> Bool {
  any later in 0..facts.size {
    any earlier in 0..later {
      facts[earlier].id == id and show_two_faces(facts[earlier], facts[later])
    }
  }
}

// A correction counts even if it's disproved in its turn, so that no belief ever comes back.
fn still_standing(facts: [Fact]) -> List<Fact> {
  claim result == facts.filter(it => not is_disproved(facts, it.id))

  disproved = Set.of(facts.flat_map(it => it.disproves))
  facts.filter(it => not disproved.has(it.id))
}

fn cross_out(facts: [Fact]) -> List<CrossedOut> {
  var sources = Map<Text, List<Episode>>()
  for fact in facts {
    for id in fact.disproves {
      edit episodes = sources.get_or_insert(id, [])
      if not episodes.has(fact.episode) { episodes.push(fact.episode) }
    }
  }

  facts.filter_map(it => CrossedOut { disproved_in: try sources.get(it.id), belief: Line(it) })
}

fn everyone_named(facts: [Fact]) -> List<Character> {
  claim every id: Text {
    result.any(it => it.id == id) == facts.any(it => it.names(id))
  }

  var cast = List<Character>(), met = Set<Text>()
  for at, fact in facts {
    invariant every id: Text { cast.any(it => it.id == id) == met.has(id) }
    invariant every id: Text { met.has(id) == facts[..at].any(it => it.names(id)) }

    if met.add(fact.about.id) { cast.push(fact.about) }
    if fact.really is some(other) and met.add(other.id) { cast.push(other) }
  }

  cast
}

fn entry_for(lead: Character, cast: [Character], who: Identities, known: Knowledge) -> Entry {
  claim result.lead.id == lead.id
  claim every line in result.known.facts { known.facts.any(it => it.id == line.id) }
  claim every alias in result.aliases { who.lead_of(alias.id) == lead.id }
  claim if who.lead_of(lead.id) == lead.id {
    every it in cast { result.goes_by(it.id) == (who.lead_of(it.id) == lead.id) }
  }

  aliases = cast.filter(it => it.id != lead.id and who.lead_of(it.id) == lead.id)
  ids = [lead.id] + aliases.map(it => it.id)
  Entry { lead, aliases, known: known.only(line => line.names_any(ids)) }
}

fn Line.names_any(self, ids: [Text]) -> Bool {
  ids.has(@about.id) or (@really is some(other) and ids.has(other.id))
}

pub fn Knowledge.only(self, is_wanted: fn(Line) -> Bool) -> Knowledge {
  Knowledge {
    facts: @facts.filter(is_wanted),
    crossed_out: @crossed_out.filter(it => is_wanted(it.belief)),
  }
}

pub fn Entry.goes_by(self, character_id: Str) -> Bool {
  @lead.id == character_id or @aliases.any(it => it.id == character_id)
}
