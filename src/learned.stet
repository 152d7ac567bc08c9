// What an entry has to show, for claims to speak of. This calls none of the code that it judges.
import /share/story { Character, Fact }
import ./identities { is_unmasked, never_cross }

// The facts that someone has come across, in any order.
pub spec data Learned { standing: [Fact], disproved: [Fact] }

pub spec fn Learned.has_met(self, character_id: Text) -> Bool {
  any fact in @standing + @disproved {
    fact.about.id == character_id or fact.really?.id == character_id
  }
}

pub spec fn Learned.about(self, names: Names) -> Learned {
  Learned {
    standing: @standing.filter(it => names.are_in(it)),
    disproved: @disproved.filter(it => names.are_in(it)),
  }
}

pub spec fn Learned.in_episode(self, episode_id: Text) -> Learned {
  Learned {
    standing: @standing.filter(it => it.episode.id == episode_id),
    disproved: @disproved.filter(it => it.episode.id == episode_id),
  }
}

// The names that an entry or a card goes by.
pub spec data Names { lead: Character, aliases: [Character] }

pub spec fn Names.has(self, character_id: Text) -> Bool {
  @lead.id == character_id or any alias in @aliases { alias.id == character_id }
}

pub spec fn Names.are_in(self, fact: Fact) -> Bool {
  @has(fact.about.id) or (fact.really is some(face) and @has(face.id))
}

// Only an unmasking that still stands joins two names, and it always does.
pub spec fn Names.are_one_person(self, standing: [Fact]) -> Bool {
  @are_linked(standing) and @leave_nobody_out(standing) and @go_by_the_face(standing)
}

// However the cast is divided, the names are all on one side unless an unmasking goes across.
pub spec fn Names.are_linked(self, standing: [Fact]) -> Bool {
  every side: Set<Text> {
    if never_cross(standing, side) {
      every alias in @aliases { side.has(alias.id) == side.has(@lead.id) }
    }
  }
}

pub spec fn Names.leave_nobody_out(self, standing: [Fact]) -> Bool {
  every fact in standing {
    if fact.really is some(face) { @has(fact.about.id) == @has(face.id) }
  }
}

// There's one lead, so two people who haven't been unmasked never share an entry.
pub spec fn Names.go_by_the_face(self, standing: [Fact]) -> Bool {
  every alias in @aliases { is_unmasked(standing, alias.id) }
}
