// What the steps in `corrections` and its helpers mean.
part of disproofs

spec fn Suspects.hold(self, facts: [Fact]) -> Bool {
  (every key: Text {
    every i: Int {
      @by_id.has(key, i) == (0 <= i < facts.size and facts[i].id == key and is_ticked(facts, key))
        and @by_mask.has(key, i)
          == (0 <= i < facts.size and facts[i].really is not none and facts[i].about.id == key)
    }
  })
    and (every number: Int {
      every i: Int {
        @by_topic.has(number, i)
          == (0 <= i < @topic_numbers.size and @topic_numbers[i] == some(number))
      }
    })
    and are_numbered_by_topic(facts, @topic_numbers)
}

spec fn are_numbered_by_topic(facts: [Fact], numbers: [Int?]) -> Bool {
  numbers.size == facts.size and every i in 0..facts.size {
    if facts[i].really is not none or is_ticked(facts, facts[i].id) {
      every j in 0..facts.size {
        say_the_same(facts[i], facts[j]) == (numbers[i] is not none and numbers[i] == numbers[j])
      }
    }
  }
}

spec fn disproves(facts: [Fact], at: Int, id: Text) -> Bool {
  facts.get(at) is some(fact)
    and (fact.disproves.has(id)
      or any i in 0..at { facts[i].id == id and overturns(facts, at, facts[i]) })
}
