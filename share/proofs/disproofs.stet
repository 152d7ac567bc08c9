// What the steps in `corrections` and its helpers mean.
part of disproofs

spec fn is_filed<K: Key>(index: Index<K>, key: K, at: Int) -> Bool {
  index.get(key) is some(positions) and positions.has(at)
}

spec fn Unmaskings.hold(self, facts: [Fact]) -> Bool {
  (every key: Text {
    every i: Int {
      is_unmasking = 0 <= i < facts.size and facts[i].really is not none
      is_filed(@by_id, key, i) == (is_unmasking and facts[i].id == key)
        and is_filed(@by_mask, key, i) == (is_unmasking and facts[i].about.id == key)
    }
  })
    and (every number: Int {
      every i: Int {
        is_filed(@by_pair, number, i)
          == (0 <= i < @pair_numbers.size and @pair_numbers[i] == some(number))
      }
    })
    and are_numbered_by_pair(facts, @pair_numbers)
}

spec fn are_numbered_by_pair(facts: [Fact], numbers: [Int?]) -> Bool {
  numbers.size == facts.size and every i in 0..facts.size {
    every j in 0..facts.size {
      join_the_same_two(facts[i], facts[j]) == (numbers[i] is not none and numbers[i] == numbers[j])
    }
  }
}

spec fn disproves(facts: [Fact], at: Int, id: Text) -> Bool {
  facts.get(at) is some(fact)
    and (fact.disproves.has(id)
      or any i in 0..at { facts[i].id == id and parts(facts, at, facts[i]) })
}
