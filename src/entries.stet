// Turns the facts that a viewer knows into the entries of their guide. Nothing here can read the
// store, so an entry depends on those facts alone.
import /share/story { Character, Episode, Fact }
import ./identities { never_cross }

// A fact as a viewer is sent it, which doesn't say whether it disproves anything.
pub data Line { key id: Text, episode: Episode, about: Character, text: Text, really: Character? }

pub fn Line.new(fact: Fact) -> Line {
  Line {
    id: fact.id,
    episode: fact.episode,
    about: fact.about,
    text: fact.text,
    really: fact.really,
  }
}

// This leaves out what the corrections say, since they may have been disproved in their turn.
pub data CrossedOut { belief: Line, disproved_in: List<Episode> }

// Facts, sorted into those that still stand and those that don't.
pub data Knowledge { facts: List<Line>, crossed_out: List<CrossedOut> }

pub fn Knowledge.new(facts: [Fact]) -> Knowledge {
  // A belief that any known fact disproves is never given as a fact.
  claim every line in result.facts { not is_disproved(facts, line.id) }

  Knowledge { facts: still_standing(facts).map(it => Line(it)), crossed_out: cross_out(facts) }
}

pub data Entry { lead: Character, aliases: List<Character>, known: Knowledge }

// `facts` is in the story's order. The order in which they were learned makes no difference.
pub fn build(facts: [Fact]) -> List<Entry> {
  // A belief that any known fact disproves is never given as a fact.
  claim every entry in result {
    every line in entry.known.facts { not is_disproved(facts, line.id) }
  }

  // Two names only share an entry if known unmaskings lead from one to the other.
  claim every side: Set<Text> {
    if never_cross(facts, side) {
      every entry in result {
        every alias in entry.aliases { side.has(alias.id) == side.has(entry.lead.id) }
      }
    }
  }

  known = Knowledge(facts)
  who = identities.revealed_by(still_standing(facts))
  (leads, aliases) = split_cast(facts, who)
  leads.map(lead => entry_for(lead, aliases.filter(it => who.lead_of(it.id) == lead.id), known))
}

pub spec fn is_disproved(facts: [Fact], id: Text) -> Bool {
  any fact in facts { fact.disproves.has(id) }
}

// A correction counts even if it's disproved in its turn, so that no belief ever comes back.
fn still_standing(facts: [Fact]) -> List<Fact> {
  claim result == facts.filter(it => not is_disproved(facts, it.id))

  disproved = Set.of(facts.flat_map(it => it.disproves))
  facts.filter(it => not disproved.has(it.id))
}

fn cross_out(facts: [Fact]) -> List<CrossedOut> {
  var sources = Map<Text, List<Episode>>()
  for fact in facts {
    for id in fact.disproves {
      edit episodes = sources.get_or_insert(id, [])
      if not episodes.has(fact.episode) { episodes.push(fact.episode) }
    }
  }

  facts.filter_map(it => CrossedOut { disproved_in: try sources.get(it.id), belief: Line(it) })
}

// Everyone whom the facts name, as those who lead an entry and those who don't.
fn split_cast(facts: [Fact], who: identities.Identities) -> (List<Character>, List<Character>) {
  var met = Map<Text, Character>()
  for fact in facts {
    met[fact.about.id] = fact.about
    if fact.really is some(other) { met[other.id] = other }
  }

  cast = met.values()
  (cast.filter(it => who.lead_of(it.id) == it.id), cast.filter(it => who.lead_of(it.id) != it.id))
}

fn entry_for(lead: Character, aliases: List<Character>, known: Knowledge) -> Entry {
  ids = [lead.id] + aliases.map(it => it.id)
  Entry { lead, aliases, known: known.only(line => line.names_any(ids)) }
}

fn Line.names_any(self, ids: [Text]) -> Bool {
  ids.has(@about.id) or (@really is some(other) and ids.has(other.id))
}

pub fn Knowledge.only(self, is_wanted: fn(Line) -> Bool) -> Knowledge {
  Knowledge {
    facts: @facts.filter(is_wanted),
    crossed_out: @crossed_out.filter(it => is_wanted(it.belief)),
  }
}

pub fn Entry.goes_by(self, character_id: Str) -> Bool {
  @lead.id == character_id or @aliases.any(it => it.id == character_id)
}
