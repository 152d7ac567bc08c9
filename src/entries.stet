// Turns the facts that a viewer knows into the entries of their guide. Nothing here can read the
// store, so an entry depends on those facts alone.
import /share/story { Character, Episode, Fact }
import ./disproofs { corrections, is_disproved }
import ./identities { Identities, have_one_face, is_unmasked, never_cross }

// A fact as a viewer is sent it, which doesn't say whether it disproves anything.
pub data Line { key id: Text, episode: Episode, about: Character, text: Text, really: Character? }

pub fn Line.new(fact: Fact) -> Line {
  Line {
    id: fact.id,
    episode: fact.episode,
    about: fact.about,
    text: fact.text,
    really: fact.really,
  }
}

// This leaves out what the corrections say, since they may have been disproved in their turn.
pub data CrossedOut { belief: Line, disproved_in: List<Episode> }

// Facts, sorted into those that still stand and those that don't.
pub data Knowledge { facts: List<Line>, crossed_out: List<CrossedOut> }

pub fn Knowledge.new(facts: [Fact]) -> Knowledge {
  // A belief that any known fact disproves is never given as a fact.
  claim every line in result.facts { not is_disproved(facts, line.id) }

  Knowledge { facts: still_standing(facts).map(it => Line(it)), crossed_out: cross_out(facts) }
}

pub data Entry { lead: Character, aliases: List<Character>, known: Knowledge }

// `facts` is in the story's order. The order in which they were learned makes no difference.
pub fn build(facts: [Fact]) -> List<Entry> {
  // A belief that any known fact disproves is never given as a fact.
  claim every entry in result {
    every line in entry.known.facts { not is_disproved(facts, line.id) }
  }

  // Every other name in an entry has been unmasked, so two people who haven't never share one.
  claim every entry in result {
    every alias in entry.aliases { is_unmasked(facts, alias.id) }
  }

  // Two names only share an entry if unmaskings that still stand lead from one to the other.
  claim every side: Set<Text> {
    if never_cross(still_standing(facts), side) {
      every entry in result {
        every alias in entry.aliases { side.has(alias.id) == side.has(entry.lead.id) }
      }
    }
  }

  // An unmasking that still stands leaves no entry with one of its names and not the other.
  claim every fact in facts {
    if fact.really is some(other) and not is_disproved(facts, fact.id) {
      every entry in result { entry.goes_by(fact.about.id) == entry.goes_by(other.id) }
    }
  }

  known = Knowledge(facts)
  who = identities.revealed_by(still_standing(facts))
  cast = everyone_named(facts)
  prove every side: Set<Text> {
    if never_cross(still_standing(facts), side) {
      every id: Text { side.has(who.lead_of(id)) == side.has(id) }
    }
  }

  prove every id: Text { who.lead_of(id) == id or is_unmasked(facts, id) }
  prove every fact in facts {
    if fact.really is some(other) and not is_disproved(facts, fact.id) {
      who.lead_of(fact.about.id) == who.lead_of(other.id)
        and cast.any(it => it.id == fact.about.id)
        and cast.any(it => it.id == other.id)
    }
  }

  group(cast, who, known)
}

// Gives an entry to each lead in the cast.
fn group(cast: [Character], who: Identities, known: Knowledge) -> List<Entry> {
  claim every entry in result {
    every line in entry.known.facts { known.facts.any(it => it.id == line.id) }
  }

  claim every entry in result {
    every alias in entry.aliases {
      who.lead_of(alias.id) == entry.lead.id and alias.id != entry.lead.id
    }
  }

  claim every entry in result {
    every it in cast {
      entry.goes_by(it.id) == (who.lead_of(it.id) == entry.lead.id)
    }
  }

  leads = cast.filter(it => who.lead_of(it.id) == it.id)
  leads.map(lead => entry_for(lead, cast, who, known))
}

fn still_standing(facts: [Fact]) -> List<Fact> {
  claim result == facts.filter(it => not is_disproved(facts, it.id))
  claim have_one_face(result)

  disproved = corrections(facts)
  facts.filter(it => not disproved.has(it.id))
}

fn cross_out(facts: [Fact]) -> List<CrossedOut> {
  disproved = corrections(facts)
  facts.filter_map(belief => {
    var disproved_in = List<Episode>()
    for at in try disproved.get(belief.id) {
      // An episode's facts are next to each other.
      if disproved_in.last() != facts[at].episode { disproved_in.push(facts[at].episode) }
    }

    CrossedOut { belief: Line(belief), disproved_in }
  })
}

fn everyone_named(facts: [Fact]) -> List<Character> {
  claim every id: Text {
    result.any(it => it.id == id) == facts.any(it => it.names(id))
  }

  var cast = List<Character>(), met = Set<Text>()
  for at, fact in facts {
    invariant every id: Text { cast.any(it => it.id == id) == met.has(id) }
    invariant every id: Text { met.has(id) == facts[..at].any(it => it.names(id)) }

    if met.add(fact.about.id) { cast.push(fact.about) }
    if fact.really is some(other) and met.add(other.id) { cast.push(other) }
  }

  cast
}

fn entry_for(lead: Character, cast: [Character], who: Identities, known: Knowledge) -> Entry {
  claim result.lead.id == lead.id
  claim every line in result.known.facts { known.facts.any(it => it.id == line.id) }
  claim every alias in result.aliases { who.lead_of(alias.id) == lead.id and alias.id != lead.id }
  claim if who.lead_of(lead.id) == lead.id {
    every it in cast { result.goes_by(it.id) == (who.lead_of(it.id) == lead.id) }
  }

  aliases = cast.filter(it => it.id != lead.id and who.lead_of(it.id) == lead.id)
  ids = [lead.id] + aliases.map(it => it.id)
  Entry { lead, aliases, known: known.only(line => line.names_any(ids)) }
}

fn Line.names_any(self, ids: [Text]) -> Bool {
  ids.has(@about.id) or (@really is some(other) and ids.has(other.id))
}

pub fn Knowledge.only(self, is_wanted: fn(Line) -> Bool) -> Knowledge {
  Knowledge {
    facts: @facts.filter(is_wanted),
    crossed_out: @crossed_out.filter(it => is_wanted(it.belief)),
  }
}

pub fn Entry.goes_by(self, character_id: Str) -> Bool {
  @lead.id == character_id or @aliases.any(it => it.id == character_id)
}
