// Puts the saved facts of some episodes in the story's order, which decides who is behind a mask.
import /share/story { Episode }
import ./continuity { SavedFact }

pub data Chapter { episode: Episode, facts: List<SavedFact> }

pub fn in_story_order(chapters: [Chapter?]) -> List<(Episode, SavedFact)> {
  claim every pair in result {
    any it in chapters { it is some(one) and one.episode.id == pair.0.id }
  }

  claim every it in chapters {
    if it is some(one) {
      every saved in one.facts {
        any pair in result { pair.1 == saved }
      }
    }
  }

  claim every one in chapters {
    every other in chapters {
      if one is some(first) and other is some(second) { keeps_order(result, first, second) }
    }
  }

  found = chapters.filter_map(it => it).sorted_by(it => (it.episode.season, it.episode.number))
  proof flattening_keeps_order(found)
  prove every it in chapters {
    if it is some(one) {
      any other in found { identical(one, other) }
    }
  }

  prove every a in 0..found.size {
    every b in 0..found.size { keeps_order(flattened(found), found[a], found[b]) }
  }

  found.flat_map(it => it.facts.map(saved => (it.episode, saved)))
}

// Whether a fact in `second` shows another face under the mask of this earlier one in `first`.
pub spec fn is_replaced_in(first: Chapter, second: Chapter, fact_id: Text) -> Bool {
  any i, belief in first.facts {
    any j, twist in second.facts {
      belief.id == fact_id
        and comes_before(first, i, second, j)
        and belief.character_id == twist.character_id
        and belief.really_id is some(face)
        and twist.really_id is some(other_face)
        and face != other_face
    }
  }
}

// The story's order is by season, then number, then the order that the facts were written in.
spec fn comes_before(first: Chapter, i: Int, second: Chapter, j: Int) -> Bool {
  (first.episode.season, first.episode.number) < (second.episode.season, second.episode.number)
    or (identical(first, second) and i < j)
}

pub spec fn keeps_order(told: [(Episode, SavedFact)], first: Chapter, second: Chapter) -> Bool {
  every i, belief in first.facts {
    every j, twist in second.facts {
      if comes_before(first, i, second, j) { has_in_order(told, belief, twist) }
    }
  }
}

spec fn has_in_order(told: [(Episode, SavedFact)], belief: SavedFact, twist: SavedFact) -> Bool {
  any later in 0..told.size {
    any earlier in 0..later { told[earlier].1 == belief and told[later].1 == twist }
  }
}

spec fn flattened(chapters: [Chapter]) -> [(Episode, SavedFact)] {
  chapters.flat_map(it => it.facts.map(saved => (it.episode, saved)))
}

proof fn flattening_keeps_order(chapters: [Chapter]) {
  claim every b in 0..chapters.size {
    every a in 0..=b {
      every i, belief in chapters[a].facts {
        every j, twist in chapters[b].facts {
          if a < b or i < j { has_in_order(flattened(chapters), belief, twist) }
        }
      }
    }
  }

  if chapters.size > 0 { flattening_keeps_order(chapters[..chapters.size - 1]) }
}
