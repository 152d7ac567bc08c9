// What comes before the fact that's in the form.
import /share/story { Fact }
import /share/ties { Ties }

// The character's earlier facts, in the story's order, and how they're tied to each other.
pub data Backstory { facts: List<Fact>, ties: Ties }

pub fn Backstory.new(facts: [Fact]) -> Backstory { Backstory { facts, ties: Ties(facts) } }

// `arc` has all of the character's facts, and `fact_id` is none for a new one. An edit keeps a
// fact's place, and a fact that's new to an episode goes at its end.
pub fn facts_before(
  arc: [Fact],
  fact_id: Text?,
  episode_id: Str,
  story_order: [Text],
) -> List<Fact> {
  position = story_order.find_where(id => id == episode_id) else return []
  end = arc.find_where(it => fact_id == some(it.id) and it.episode.id == episode_id) else arc.size
  arc[..end].filter(it => fact_id != some(it.id) and story_order[..position + 1].has(it.episode.id))
}
