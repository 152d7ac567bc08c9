// Which characters are one and the same. Each group has a lead, whose name its entry goes by.
import /share/disproofs { show_two_faces }
import /share/story { Fact }

// Anyone who isn't listed is their own lead.
pub type Identities { leads: Map<Text, Text> = Map() }

pub fn Identities.lead_of(self, id: Str) -> Text { @leads.get(id) else id }

pub fn revealed_by(facts: [Fact]) -> Identities {
  // An unmasking joins its two characters.
  claim every fact in facts {
    if fact.really is some(other) { result.lead_of(fact.about.id) == result.lead_of(other.id) }
  }

  // Nothing else does. However the cast is divided, the two sides stay apart unless an unmasking
  // goes from one to the other.
  claim every side: Set<Text> {
    if never_cross(facts, side) {
      every id: Text { side.has(result.lead_of(id)) == side.has(id) }
    }
  }

  // While each mask has one face, only a mask follows someone else's lead.
  claim if have_one_face(facts) {
    every id: Text { result.lead_of(id) == id or is_unmasked(facts, id) }
  }

  // Nobody follows a follower or a stranger, who would have no entry to put them in.
  claim every id: Text { result.lead_of(result.lead_of(id)) == result.lead_of(id) }
  claim every id: Text {
    result.lead_of(id) == id or facts.any(it => it.names(result.lead_of(id)))
  }

  var identities = Identities {}
  for fact in facts {
    if fact.really is some(other) { identities.join(fact.about.id, other.id) }
  }

  identities
}

pub spec fn never_cross(facts: [Fact], side: Set<Text>) -> Bool {
  every fact in facts {
    if fact.really is some(other) { side.has(fact.about.id) == side.has(other.id) }
  }
}

pub spec fn is_unmasked(facts: [Fact], character_id: Text) -> Bool {
  any fact in facts { fact.about.id == character_id and fact.really is not none }
}

pub spec fn have_one_face(facts: [Fact]) -> Bool {
  every one in facts {
    every other in facts { not show_two_faces(one, other) }
  }
}

// The mask's whole group follows the lead of whoever is behind it.
fn Identities.join(edit self, mask_id: Str, real_id: Str) {
  claim every id: Text {
    @lead_of(id)
      == if (old self).lead_of(id) == (old self).lead_of(mask_id) {
        (old self).lead_of(real_id)
      } else {
        (old self).lead_of(id)
      }
  }

  (old_lead, new_lead) = (@lead_of(mask_id), @lead_of(real_id))
  if not @leads.has(old_lead) { @leads[old_lead] = new_lead }
  for _, edit lead in @leads {
    if lead == old_lead { lead = new_lead }
  }
}
