// Turns the facts that a viewer knows into the entries of their guide. Nothing here can read the
// store, so an entry depends on those facts alone.
//
// `build` and `revealed_in` claim just what an entry and a recap hold. The other claims here are
// steps toward those.
part proofs/entries

import /share/disproofs { Corrections, corrections, is_disproved }
import /share/index { Index }
import /share/story { Character, Episode, Fact }
import ./identities { Identities, have_one_face, is_unmasked, never_cross }
import ./learned { Learned, Names }

// A fact as a viewer is sent it, which doesn't say whether it disproves anything.
pub data Line {
  key id: Text,
  episode: Episode,
  about: Character,
  text: Text,
  really: Character?,
  also_in: List<Episode> = [],  // Its later copies' episodes, which copies.stet fills in.
}

pub fn Line.new(fact: Fact) -> Line {
  claim result == line_for(fact)

  Line {
    id: fact.id,
    episode: fact.episode,
    about: fact.about,
    text: fact.text,
    really: fact.really,
  }
}

// This leaves out what the corrections say, since they may have been disproved in their turn.
pub data CrossedOut { belief: Line, disproved_in: List<Episode> }

// Facts, sorted into those that still stand and those that don't.
pub data Knowledge { facts: List<Line>, crossed_out: List<CrossedOut> }

pub fn Knowledge.new(facts: [Fact], disproved: Corrections) -> Knowledge {
  proved require every id: Text { disproved.has(id) == is_disproved(facts, id) }

  claim result.facts == learned_from(facts).standing.map(line_for)
  claim result.crossed_out.map(it => it.belief) == learned_from(facts).disproved.map(line_for)

  Knowledge {
    facts: still_standing(facts, disproved).map(it => Line(it)),
    crossed_out: cross_out(facts, disproved),
  }
}

pub data Entry { lead: Character, aliases: List<Character>, known: Knowledge }

// `facts` is in the story's order. The order in which they were learned makes no difference.
pub fn build(facts: [Fact]) -> List<Entry> {
  claim is_guide_to(result, learned_from(facts))

  disproved = corrections(facts)
  known = Knowledge(facts, disproved)
  who = identities.revealed_by(still_standing(facts, disproved))
  cast = everyone_named(facts)
  guide = group(cast, who, known)

  spec learned = learned_from(facts)
  proof meets_everyone_named(facts)
  prove every entry in guide { entry.names().are_one_person(learned.standing) } by {
    followers_are_one_person(entry.names(), cast, who, learned.standing)
  }

  prove every entry in guide { entry.has_its_facts(learned) } by {
    lines_are_facts(entry, known, learned)
  }

  guide
}

pub fn revealed_in(facts: [Fact], episode_id: Text) -> Knowledge {
  claim result.shows(learned_from(facts).in_episode(episode_id))

  known = Knowledge(facts, corrections(facts))
  proof picking_an_episode(known, learned_from(facts), episode_id)
  known.only(line => line.episode.id == episode_id)
}

// Gives an entry to each lead in the cast.
fn group(cast: [Character], who: Identities, known: Knowledge) -> List<Entry> {
  proved require has_each_once(cast) and has_every_lead(cast, who) and known.names_only(cast)

  claim every entry in result { are_followers(entry.names(), cast, who) }
  claim every entry in result { entry.has_its_lines(known) }
  claim every id: Text {
    result.count(entry => entry.names().has(id)) == Int(is_in(cast, id))
  }

  leads = cast.filter(it => who.lead_of(it.id) == it.id)
  files = Files(cast, who, known)
  guide = leads.map(lead => files.entry_for(lead, cast, known))
  prove every i in 0..leads.size { guide[i].lead == leads[i] }
  prove guide.map(entry => entry.lead) == leads
  prove every entry in guide {
    are_followers(entry.names(), cast, who) and entry.has_its_lines(known)
  } by {
    filed_entry_is_whole(entry, files, cast, who, known)
  }

  prove every id: Text {
    guide.count(entry => entry.names().has(id)) == Int(is_in(cast, id))
  } by {
    has_one_entry(guide, cast, who, id)
  }

  guide
}

fn still_standing(facts: [Fact], disproved: Corrections) -> List<Fact> {
  proved require every id: Text { disproved.has(id) == is_disproved(facts, id) }

  claim result == facts.filter(it => not is_disproved(facts, it.id))
  claim have_one_face(result)

  facts.filter(it => not disproved.has(it.id))
}

fn cross_out(facts: [Fact], disproved: Corrections) -> List<CrossedOut> {
  proved require every id: Text { disproved.has(id) == is_disproved(facts, id) }

  claim result.map(it => it.belief) == learned_from(facts).disproved.map(line_for)

  beliefs = facts.filter(it => disproved.has(it.id))
  prove beliefs == learned_from(facts).disproved
  beliefs.map(it => CrossedOut {
    belief: Line(it),
    disproved_in: episodes_of(facts, disproved[it.id]),
  })
}

fn episodes_of(facts: [Fact], positions: [Int]) -> List<Episode> {
  var found = List<Episode>()
  for at in positions {
    // An episode's facts are next to each other.
    if found.last() != facts[at].episode { found.push(facts[at].episode) }
  }

  found
}

fn everyone_named(facts: [Fact]) -> List<Character> {
  claim every id: Text { is_in(result, id) == facts.any(it => it.names(id)) }
  claim has_each_once(result)

  var cast = List<Character>(), met = Set<Text>()
  for at, fact in facts {
    invariant every id: Text { cast.any(it => it.id == id) == met.has(id) }
    invariant every id: Text { cast.count(it => it.id == id) == Int(met.has(id)) }
    invariant every id: Text { met.has(id) == facts[..at].any(it => it.names(id)) }

    if met.add(fact.about.id) { cast.push(fact.about) }
    if fact.really is some(other) and met.add(other.id) { cast.push(other) }
  }

  cast
}

// Where to find all that goes in each entry, by its lead's id. A line only goes in two entries if
// it's an unmasking that has been disproved.
data Files { followers: Index<Text>, facts: Index<Text>, crossed_out: Index<Text> }

fn Files.new(cast: [Character], who: Identities, known: Knowledge) -> Files {
  claim result.hold(cast, who, known)

  Files {
    followers: Index(cast, it => some(who.lead_of(it.id))),
    facts: Index(known.facts, line => line.own_lead(who), also_by: line => line.face_lead(who)),
    crossed_out: Index(
      known.crossed_out,
      it => it.belief.own_lead(who),
      also_by: it => it.belief.face_lead(who),
    ),
  }
}

fn Files.entry_for(self, lead: Character, cast: [Character], known: Knowledge) -> Entry {
  claim result.lead == lead and @make(result, cast, known)

  Entry {
    lead,
    aliases: @followers.pick(lead.id, cast).filter(it => it.id != lead.id),
    known: Knowledge {
      facts: @facts.pick(lead.id, known.facts),
      crossed_out: @crossed_out.pick(lead.id, known.crossed_out),
    },
  }
}

fn Line.own_lead(self, who: Identities) -> Text? { who.lead_of(@about.id) }

fn Line.face_lead(self, who: Identities) -> Text? { who.lead_of(try @really?.id) }

fn Knowledge.only(self, is_wanted: fn(Line) -> Bool) -> Knowledge {
  Knowledge {
    facts: @facts.filter(is_wanted),
    crossed_out: @crossed_out.filter(it => is_wanted(it.belief)),
  }
}

pub fn Entry.goes_by(self, character_id: Str) -> Bool {
  claim result == @names().has(character_id)

  @lead.id == character_id or @aliases.any(it => it.id == character_id)
}

// ## What the claims mean

// Everyone who has been met has just one entry, with all of their facts and nobody else's.
pub spec fn is_guide_to(guide: [Entry], learned: Learned) -> Bool {
  (every id: Text {
    guide.count(entry => entry.names().has(id)) == Int(learned.has_met(id))
  })
    and every entry in guide {
      entry.names().are_one_person(learned.standing) and entry.has_its_facts(learned)
    }
}

pub spec fn learned_from(facts: [Fact]) -> Learned {
  Learned {
    standing: facts.filter(it => not is_disproved(facts, it.id)),
    disproved: facts.filter(it => is_disproved(facts, it.id)),
  }
}

pub spec fn line_for(fact: Fact) -> Line {
  Fact { id, episode, about, text, really, .. } = fact
  Line { id, episode, about, text, really }
}

pub spec fn Entry.names(self) -> Names { Names { lead: @lead, aliases: @aliases } }

pub spec fn Entry.has_its_facts(self, learned: Learned) -> Bool {
  @known.shows(learned.about(@names()))
}

// Each fact is there once, as it was written, and is crossed out just if it's disproved.
pub spec fn Knowledge.shows(self, learned: Learned) -> Bool {
  is_permutation(@facts, learned.standing.map(line_for))
    and is_permutation(@crossed_out.map(it => it.belief), learned.disproved.map(line_for))
}
