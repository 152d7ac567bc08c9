// The steps to what `in_story_order` claims.
part of chapters

spec fn are_the_same(found: [Chapter], chapters: [Chapter?]) -> Bool {
  (every one in found { chapters.has(some(one)) }) and every it in chapters {
    if it is some(one) {
      any other in found { identical(one, other) }
    }
  }
}

spec fn are_sorted(found: [Chapter]) -> Bool {
  every b in 0..found.size {
    every a in 0..b { found[a].place() <= found[b].place() }
  }
}

proof fn flattening_has_each_fact(found: [Chapter], chapters: [Chapter?]) {
  require are_the_same(found, chapters)

  claim has_each_fact(flattened(found), chapters)

  prove every pair in flattened(found) {
    any one in found { one.episode == pair.0 and one.facts.has(pair.1) }
  }

  prove every one in found {
    every saved in one.facts {
      any pair in flattened(found) { pair.1 == saved }
    }
  }
}

proof fn flattening_keeps_every_order(found: [Chapter], chapters: [Chapter?]) {
  require are_the_same(found, chapters) and are_sorted(found)

  claim keeps_every_order(flattened(found), chapters)

  flattening_keeps_order(found)
  prove every a in 0..found.size {
    every b in 0..found.size { keeps_order(flattened(found), found[a], found[b]) }
  }
}

proof fn flattening_keeps_order(chapters: [Chapter]) {
  claim every b in 0..chapters.size {
    every a in 0..=b {
      every i, belief in chapters[a].facts {
        every j, twist in chapters[b].facts {
          if a < b or i < j { has_in_order(flattened(chapters), belief, twist) }
        }
      }
    }
  }

  if chapters.size > 0 { flattening_keeps_order(chapters[..chapters.size - 1]) }
}

proof fn flattening_any_order(one: [Chapter], other: [Chapter]) {
  require is_permutation(one, other)

  claim is_permutation(flattened(one), flattened(other))

  prove every pair: (Episode, SavedFact) {
    flattened(one).count_of(pair) == flattened(other).count_of(pair)
  } by {
    counts_by_chapter(one, pair)
    counts_by_chapter(other, pair)
    permutation_sum(one, other, it => times_told(it, pair))
  }
}

spec fn times_told(chapter: Chapter, pair: (Episode, SavedFact)) -> Int {
  chapter.facts.map(saved => (chapter.episode, saved)).count_of(pair)
}

proof fn counts_by_chapter(chapters: [Chapter], pair: (Episode, SavedFact)) {
  claim flattened(chapters).count_of(pair) == chapters.sum(it => times_told(it, pair))

  if chapters.size > 0 { counts_by_chapter(chapters[..chapters.size - 1], pair) }
}

spec fn are_ascending(found: [Chapter]) -> Bool {
  every b in 0..found.size {
    every a in 0..b { found[a].place() < found[b].place() }
  }
}

proof fn sorting_leaves_no_tie(chapters: [Chapter?], found: [Chapter]) {
  require are_numbered_apart(chapters) and is_permutation(found, chapters.filter_map(it => it))
  require are_sorted(found)

  claim are_ascending(found)

  skipping_leaves_no_tie(chapters)
  prove every b in 0..found.size {
    every a in 0..b { found[a].place() != found[b].place() }
  }
}

proof fn skipping_leaves_no_tie(chapters: [Chapter?]) {
  require are_numbered_apart(chapters)

  spec present = chapters.filter_map(it => it)
  claim every b in 0..present.size {
    every a in 0..b { present[a].place() != present[b].place() }
  }

  last = chapters.last() else return
  rest = chapters[..chapters.size - 1]
  skipping_leaves_no_tie(rest)
  if last is some(other) {
    prove every one in rest.filter_map(it => it) { one.place() != other.place() }
    prove present == rest.filter_map(it => it) + [other]
  } else {
    prove present == rest.filter_map(it => it)
  }
}

proof fn flattening_makes_up_no_order(found: [Chapter], chapters: [Chapter?]) {
  require are_ascending(found)
  require every one in found { chapters.has(some(one)) }

  claim makes_up_no_order(flattened(found), chapters)

  last = found.last() else return
  rest = found[..found.size - 1]
  flattening_makes_up_no_order(rest, chapters)
  prove flattened(found) == flattened(rest) + last.facts.map(saved => (last.episode, saved))
  prove every j in 0..last.facts.size {
    every i in 0..j { is_told_first(chapters, last.facts[i], last.facts[j]) }
  }

  prove every one in rest {
    every belief in one.facts {
      every twist in last.facts { is_told_first(chapters, belief, twist) }
    }
  }

  prove every pair in flattened(rest) {
    every twist in last.facts { is_told_first(chapters, pair.1, twist) }
  }
}
