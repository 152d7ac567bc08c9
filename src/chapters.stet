// Puts the saved facts of some episodes in the story's order, which decides who is behind a mask.
part proofs/chapters

import /share/disproofs { have_one_wording }
import /share/story { Episode }
import ./continuity { SavedFact }

pub data Chapter { episode: Episode, facts: List<SavedFact> }

pub fn in_story_order(chapters: [Chapter?]) -> List<(Episode, SavedFact)> {
  claim is_permutation(result, flattened(chapters.filter_map(it => it)))
  claim has_each_fact(result, chapters)
  claim keeps_every_order(result, chapters)
  claim if are_numbered_apart(chapters) { makes_up_no_order(result, chapters) }

  found = chapters.filter_map(it => it).sorted_by(it => (it.episode.season, it.episode.number))
  prove are_the_same(found, chapters)
  proof flattening_any_order(found, chapters.filter_map(it => it))
  proof flattening_has_each_fact(found, chapters)
  proof flattening_keeps_every_order(found, chapters)
  prove if are_numbered_apart(chapters) { makes_up_no_order(flattened(found), chapters) } by {
    sorting_leaves_no_tie(chapters, found)
    flattening_makes_up_no_order(found, chapters)
  }

  found.flat_map(it => it.facts.map(saved => (it.episode, saved)))
}

pub spec fn has_each_fact(told: [(Episode, SavedFact)], chapters: [Chapter?]) -> Bool {
  (every pair in told {
    any it in chapters {
      it is some(one) and one.episode == pair.0 and one.facts.has(pair.1)
    }
  })
    and every it in chapters {
      if it is some(one) {
        every saved in one.facts {
          any pair in told { pair.1 == saved }
        }
      }
    }
}

pub spec fn keeps_every_order(told: [(Episode, SavedFact)], chapters: [Chapter?]) -> Bool {
  every one in chapters {
    every other in chapters {
      if one is some(first) and other is some(second) { keeps_order(told, first, second) }
    }
  }
}

pub spec fn makes_up_no_order(told: [(Episode, SavedFact)], chapters: [Chapter?]) -> Bool {
  every later in 0..told.size {
    every earlier in 0..later { is_told_first(chapters, told[earlier].1, told[later].1) }
  }
}

pub spec fn is_told_first(chapters: [Chapter?], belief: SavedFact, twist: SavedFact) -> Bool {
  any one in chapters {
    any other in chapters {
      one is some(first) and other is some(second) and any i, earlier in first.facts {
        any j, later in second.facts {
          earlier == belief and later == twist and comes_before(first, i, second, j)
        }
      }
    }
  }
}

pub spec fn are_numbered_apart(chapters: [Chapter?]) -> Bool {
  every b in 0..chapters.size {
    every a in 0..b {
      if chapters[a] is some(one) and chapters[b] is some(other) { one.place() != other.place() }
    }
  }
}

spec fn Chapter.place(self) -> (Int, Int) { (@episode.season, @episode.number) }

// Whether this comes before a fact that ticks or replaces it, or a repeat of it.
pub spec fn is_overturned_in(chapters: [Chapter?], fact_id: Text) -> Bool {
  any twist: SavedFact {
    any belief: SavedFact {
      any repeat: SavedFact {
        repeat.id == fact_id
          and is_told_first(chapters, repeat, twist)
          and is_told_first(chapters, belief, twist)
          and falls_with(repeat, belief, twist)
      }
    }
  }
}

pub spec fn falls_with(repeat: SavedFact, belief: SavedFact, twist: SavedFact) -> Bool {
  (twist.disproves.has(belief.id) or is_new_face(belief, twist))
    and if belief.really_id is some(face) {
      (repeat.character_id == belief.character_id and repeat.really_id == face)
        or (repeat.character_id == face and repeat.really_id == belief.character_id)
    } else {
      repeat.character_id == belief.character_id
        and repeat.really_id is none
        and have_one_wording(belief.text, repeat.text)
    }
}

spec fn is_new_face(belief: SavedFact, twist: SavedFact) -> Bool {
  belief.character_id == twist.character_id
    and belief.really_id is some(face)
    and twist.really_id is some(other_face)
    and face != other_face
}

// The story's order is by season, then number, then the order that the facts were written in.
spec fn comes_before(first: Chapter, i: Int, second: Chapter, j: Int) -> Bool {
  (first.episode.season, first.episode.number) < (second.episode.season, second.episode.number)
    or (identical(first, second) and i < j)
}

pub spec fn keeps_order(told: [(Episode, SavedFact)], first: Chapter, second: Chapter) -> Bool {
  every i, belief in first.facts {
    every j, twist in second.facts {
      if comes_before(first, i, second, j) { has_in_order(told, belief, twist) }
    }
  }
}

spec fn has_in_order(told: [(Episode, SavedFact)], belief: SavedFact, twist: SavedFact) -> Bool {
  any later in 0..told.size {
    any earlier in 0..later { told[earlier].1 == belief and told[later].1 == twist }
  }
}

pub spec fn flattened(chapters: [Chapter]) -> [(Episode, SavedFact)] {
  chapters.flat_map(it => it.facts.map(saved => (it.episode, saved)))
}
