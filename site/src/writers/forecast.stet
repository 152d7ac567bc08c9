// What the fact that's in the form will cross out, once it's saved.
import /share/story { Fact, Twist }
import ./backstory { Backstory }

// No fact is in two of these lists.
pub data Forecast {
  by_new_face: List<Fact>,
  ticked_unmaskings: List<Fact>,  // with their repeats
  ticked_copies: List<Fact>,
}

pub fn Forecast.new(twist: Twist, earlier: Backstory) -> Forecast {
  Backstory { facts, ties } = earlier
  by_new_face = ties.crossed_out_by(Twist { ..twist, ticked: [] }, facts)
  replaced_ids = Set.of(by_new_face.map(it => it.id))
  by_ticks = ties.crossed_out_by(twist, facts).filter(it => not replaced_ids.has(it.id))
  Forecast {
    by_new_face,
    ticked_unmaskings: by_ticks.filter(it => it.really is not none),
    ticked_copies: copies_among(by_ticks),
  }
}

// A plain belief that's only told once needs no more than its tick.
fn copies_among(beliefs: [Fact]) -> List<Fact> {
  groups = beliefs.filter(it => it.really is none).group_by(it => it.topic())
  groups.values().filter(it => it.size > 1).flat_map(it => it)
}
