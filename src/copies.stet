// An entry shows a fact's copies as one line. This comes last, so that disproofs and searches still
// go by every copy.
part proofs/copies

import unicode
import /share/disproofs { have_one_wording, is_disproved }
import /share/story { Episode, Fact }
import ./entries { CrossedOut, Entry, Knowledge, Line, learned_from, line_for }
import ./learned { Learned }

// `entry` has a line for each fact, in the story's order.
pub fn shorten(entry: Entry) -> Entry {
  claim result.lead == entry.lead and result.aliases == entry.aliases
  claim say_once(result.known.facts, entry.known.facts)
  claim say_once(beliefs_in(result.known.crossed_out), beliefs_in(entry.known.crossed_out))
  claim keep_disproofs(result.known.crossed_out, entry.known.crossed_out)

  Entry {
    lead: entry.lead,
    aliases: entry.aliases,
    known: Knowledge {
      facts: shorten_facts(entry.known.facts),
      crossed_out: shorten_beliefs(entry.known.crossed_out),
    },
  }
}

// How many facts and crossed-out beliefs `shorten` would leave, without making their lines.
pub fn count_lines(known: Knowledge) -> (Int, Int) {
  claim result.0 == line_count(known.facts)
  claim result.1 == line_count(beliefs_in(known.crossed_out))

  (Set.of(known.facts.map(gist)).size, Set.of(known.crossed_out.map(it => gist(it.belief))).size)
}

// What a fact shares with its copies: its character, its wording and any face that it unmasks. This
// is narrower than the `Topic` that it shares with its repeats. Unmaskings of the same two names,
// in other words or the other way round, are disproved together but each keep their own line.
type Gist = (Text, Text, Text?)

fn gist(line: Line) -> Gist {
  claim result == point_of(line)

  (line.about.id, unicode.name_key(line.text), line.really?.id)
}

fn shorten_facts(facts: [Line]) -> List<Line> {
  claim say_once(result, facts)

  groups = by_gist(facts, line => line)
  lines = groups.values().map(as_one_line)
  proof a_line_for_each_point(lines, groups.keys(), facts)
  lines
}

fn shorten_beliefs(crossed_out: [CrossedOut]) -> List<CrossedOut> {
  claim say_once(beliefs_in(result), beliefs_in(crossed_out))
  claim keep_disproofs(result, crossed_out)

  groups = by_gist(crossed_out, it => it.belief)
  lines = groups.values().map(as_one_belief)
  spec points = groups.keys()
  prove every i in 0..points.size {
    stands_for(lines[i].belief, beliefs_in(crossed_out).filter(it => point_of(it) == points[i]))
  } by {
    picking_beliefs(crossed_out, points[i])
  }

  proof a_line_for_each_point(beliefs_in(lines), points, beliefs_in(crossed_out))
  lines
}

// The groups are in the order of their first copies. This is `group_by`, in a form that a proof can
// follow through `name_key`.
fn by_gist<T: Copy + Equal>(items: [T], line_of: fn(T) -> Line) -> Map<Gist, List<T>> {
  claim every it in items { result.has(point_of(line_of(it))) }
  claim every point, copies in result {
    copies.size > 0 and copies == items.filter(it => point_of(line_of(it)) == point)
  }

  var groups = Map<Gist, List<T>>()
  for at, item in items {
    invariant every it in items[..at] { groups.has(point_of(line_of(it))) }
    invariant every point: Gist {
      (groups.get(point) else []) == items[..at].filter(it => point_of(line_of(it)) == point)
    }

    invariant every _, copies in groups { copies.size > 0 }

    groups.get_or_insert(gist(line_of(item)), []).push(item)
  }

  groups
}

fn as_one_line(copies: [Line]) -> Line {
  claim stands_for(result, copies)

  first = copies[0]
  later = copies.filter(it => it.episode != first.episode).map(it => it.episode)
  Line { ..first, also_in: each_once(later) }
}

// A later copy may have been disproved sooner than an earlier one.
fn as_one_belief(copies: [CrossedOut]) -> CrossedOut {
  claim stands_for(result.belief, beliefs_in(copies))
  claim has_the_disproofs_of(result, copies)

  disproofs = each_once(copies.flat_map(it => it.disproved_in))
  CrossedOut {
    belief: as_one_line(copies.map(it => it.belief)),
    disproved_in: disproofs.sorted_by(it => (it.season, it.number)),
  }
}

fn each_once(episodes: [Episode]) -> List<Episode> {
  claim every episode: Episode { result.has(episode) == episodes.has(episode) }
  claim result.all_distinct(it => it)

  Set.of(episodes).keys()
}

// A promise that `Gist` and `Topic` agree where it matters. Once a fact corrects a belief, nothing
// before it that would share that belief's line is among the facts that `Knowledge.new` gives.
pub proof fn copies_fall_together(facts: [Fact], at: Int, belief: Fact, told: Fact) {
  require 0 <= at < facts.size and facts[..at].has(belief) and facts[..at].has(told)
  require facts[at].twist().corrects(belief) and would_share_a_line(belief, told)

  claim not learned_from(facts).standing.map(line_for).has(line_for(told))

  prove have_one_wording(belief.text, told.text)
  prove is_disproved(facts, told.id)
}

// ## What the claims mean

spec fn would_share_a_line(one: Fact, other: Fact) -> Bool {
  unicode.name_key(one.text) returns _
    and unicode.name_key(other.text) returns _
    and point_of(line_for(one)) == point_of(line_for(other))
}

// Facts are copies if they make the same point.
pub spec fn point_of(line: Line) -> (Text, Text, Text?) {
  Line { about, text, really, .. } = line
  (about.id, unicode.name_key(text), if really is some(face) { some(face.id) } else { none })
}

pub spec fn line_count(copies: [Line]) -> Int { SpecSet.of(copies.map(point_of)).size() }

pub spec fn beliefs_in(crossed_out: [CrossedOut]) -> [Line] { crossed_out.map(it => it.belief) }

// Each fact is on one line with its copies, and is crossed out just if it's disproved.
pub spec fn shows_once(known: Knowledge, learned: Learned) -> Bool {
  say_once(known.facts, learned.standing.map(line_for))
    and say_once(beliefs_in(known.crossed_out), learned.disproved.map(line_for))
}

// Each point has just one line, which stands for all the copies that make it and for no others.
pub spec fn say_once(lines: [Line], copies: [Line]) -> Bool {
  lines.size == line_count(copies)
    and lines.all_distinct(point_of)
    and (every told in copies {
      any line in lines { point_of(line) == point_of(told) }
    })
    and every line in lines {
      stands_for(line, copies.filter(it => point_of(it) == point_of(line)))
    }
}

// The line is one of the copies as it was written, and names each of their episodes once.
pub spec fn stands_for(line: Line, copies: [Line]) -> Bool {
  (any told in copies { line == Line { ..told, also_in: line.also_in } })
    and not line.also_in.has(line.episode)
    and line.also_in.all_distinct(it => it)
    and every episode: Episode {
      (line.episode == episode or line.also_in.has(episode))
        == any told in copies { told.episode == episode }
    }
}

pub spec fn keep_disproofs(lines: [CrossedOut], copies: [CrossedOut]) -> Bool {
  every line in lines {
    has_the_disproofs_of(line, copies.filter(it => point_of(it.belief) == point_of(line.belief)))
  }
}

pub spec fn has_the_disproofs_of(line: CrossedOut, copies: [CrossedOut]) -> Bool {
  line.disproved_in.all_distinct(it => it) and every episode: Episode {
    line.disproved_in.has(episode) == any told in copies { told.disproved_in.has(episode) }
  }
}
