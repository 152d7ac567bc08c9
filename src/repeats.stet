// Where an entry would repeat itself, it shows one line. This comes last, so that disproofs and
// searches still go by every copy.
import unicode
import /share/story { Episode }
import ./entries { CrossedOut, Entry, Knowledge, Line }

// `entry` has a line for each fact, in the story's order.
pub fn shorten(entry: Entry) -> Entry {
  Entry {
    lead: entry.lead,
    aliases: entry.aliases,
    known: Knowledge {
      facts: entry.known.facts.group_by(gist).values().map(as_one_line),
      crossed_out: entry.known.crossed_out
        .group_by(it => gist(it.belief))
        .values()
        .map(as_one_belief),
    },
  }
}

// How many facts and crossed-out beliefs `shorten` would leave, without making their lines.
pub fn count_lines(known: Knowledge) -> (Int, Int) {
  (Set.of(known.facts.map(gist)).size, Set.of(known.crossed_out.map(it => gist(it.belief))).size)
}

// All that two facts have to share to be repeats.
data Gist { about_id: Text, wording: Text, face_id: Text? }

fn gist(line: Line) -> Gist {
  Gist { about_id: line.about.id, wording: unicode.name_key(line.text), face_id: line.really?.id }
}

fn as_one_line(copies: [Line]) -> Line {
  first = copies[0]
  Line {
    ..first,
    also_in: each_once(copies.map(it => it.episode)).filter(it => it != first.episode),
  }
}

// A later copy may have been disproved sooner than an earlier one.
fn as_one_belief(copies: [CrossedOut]) -> CrossedOut {
  disproofs = each_once(copies.flat_map(it => it.disproved_in))
  CrossedOut {
    belief: as_one_line(copies.map(it => it.belief)),
    disproved_in: disproofs.sorted_by(it => (it.season, it.number)),
  }
}

fn each_once(episodes: [Episode]) -> List<Episode> { Set.of(episodes).keys() }
