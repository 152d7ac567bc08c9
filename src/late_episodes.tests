// What must never happen to a viewer, judged only by what their guide said before.
import /share/disproofs { corrections }
import /share/story { Fact }
import ./entries { Knowledge }
import ./helpers/plots { Plot, story_of }
import ./helpers/rules { are_repeats }

// What a viewer knows after each episode, if they watch them in the order of these ranks.
fn watching(facts: [Fact], ranks: [u8]) -> List<Knowledge> {
  ids = Set.of(facts.map(it => it.episode.id)).keys()
  order =
    List.filled_by(ids.size, at => at).sorted_by(at => ranks.get(at) else 0).map(at => ids[at])
  List.filled_by(order.size, n => {
    seen = facts.filter(it => order[..n + 1].has(it.episode.id))
    Knowledge(seen, corrections(seen))
  })
}

test "once a belief is disproved, no episode before the disproof gives a repeat of it as fact" (
  plot: Plot,
  ranks: List<u8>,
) {
  guides = watching(story_of(plot), ranks)
  for at, known in guides {
    for crossed_out in known.crossed_out {
      for line in guides[at..].flat_map(it => it.facts) {
        if are_repeats(line, crossed_out.belief) {
          expect crossed_out.disproved_in.all(disproof => disproof.id <= line.episode.id)
        }
      }
    }
  }
}

test "what's crossed out stays so, whatever is watched next" (plot: Plot, ranks: List<u8>) {
  guides = watching(story_of(plot), ranks)
  for at in 1..guides.size {
    beliefs = guides[at].crossed_out.map(it => it.belief)
    expect guides[at - 1].crossed_out.all(it => beliefs.has(it.belief))
  }
}
