// A fact as it's saved, and the rule about what one may disprove.
import /share/story { FactText }

// `really_id` makes this an unmasking, and `disproves` has the ids of other facts.
pub data SavedFact {
  id: Text,
  character_id: Text,
  text: FactText,
  really_id: Text? = none,
  disproves: List<Text> = [],
} where really_id != some(character_id)

pub fn SavedFact.character_ids(self) -> List<Text> {
  if @really_id is some(other_id) { [@character_id, other_id] } else { [@character_id] }
}

// Whether each fact disproves only earlier ones that name its own character. `facts` is in the
// story's order.
pub fn holds(facts: [SavedFact]) -> Bool {
  claim result == all_look_back(facts)

  var beliefs = Set<(Text, Text)>()
  for at, fact in facts {
    invariant every i in 0..at { only_looks_back(facts, i) }
    invariant every id: Text {
      every character_id: Text {
        beliefs.has((id, character_id)) == is_earlier_belief(facts, at, id, character_id)
      }
    }

    if fact.disproves.any(id => not beliefs.has((id, fact.character_id))) { return false }
    beliefs.add((fact.id, fact.character_id))
    if fact.really_id is some(other_id) { beliefs.add((fact.id, other_id)) }
  }

  true
}

pub spec fn all_look_back(facts: [SavedFact]) -> Bool {
  every i in 0..facts.size { only_looks_back(facts, i) }
}

pub spec fn only_looks_back(facts: [SavedFact], at: Int) -> Bool {
  facts.get(at) is some(fact)
    and every id in fact.disproves { is_earlier_belief(facts, at, id, fact.character_id) }
}

pub spec fn is_earlier_belief(facts: [SavedFact], at: Int, id: Text, character_id: Text) -> Bool {
  any i in 0..at {
    facts.get(i) is some(belief) and belief.is_belief(id, character_id)
  }
}

pub spec fn SavedFact.is_belief(self, id: Text, character_id: Text) -> Bool {
  @id == id and (@character_id == character_id or @really_id == some(character_id))
}
