// What writers may save, for claims to speak of. `State.rules` proves that every route keeps this
// true, and `State.invariants` that a release only starts on rows of which it's true.
part of state

pub spec fn State.is_valid(self) -> Bool { @is_whole() and @only_looks_back() }

pub spec fn State.is_whole(self) -> Bool {
  @has_unique_numbers() and @has_every_episode() and @has_every_character()
}

pub proof fn new_state_is_valid() { claim State {}.is_valid() }

pub spec fn State.saved_script(self, episode_id: Text) -> List<SavedFact> {
  stored = @scripts.row(episode_id) else return []
  stored.read(private_rows.read_as(episode_id))?.facts else []
}

pub spec fn State.has_unique_numbers(self) -> Bool {
  every id: Text {
    every other_id: Text {
      if @episodes.row(id) is some(one) and @episodes.row(other_id) is some(other) {
        id == other_id or one.season != other.season or one.number != other.number
      }
    }
  }
}

// A script that had another owner would read as empty, and its disproofs would be lost.
pub spec fn State.has_every_episode(self) -> Bool {
  every id: Text {
    if @scripts.row(id) is some(script) { script.owner == id and @episodes.has(id) }
  }
}

pub spec fn State.has_every_character(self) -> Bool {
  every id: Text {
    every fact in @saved_script(id) { @has_cast_of(fact) }
  }
}

pub spec fn State.has_cast_of(self, fact: SavedFact) -> Bool {
  @characters.has(fact.character_id)
    and if fact.really_id is some(face_id) { @characters.has(face_id) }
}

// A fact only disproves a belief that comes before it in the story, and is about the same
// character.
pub spec fn State.only_looks_back(self) -> Bool {
  every episode_id: Text {
    every at, twist in @saved_script(episode_id) {
      every id in twist.disproves { @has_belief_before(episode_id, at, id, twist.character_id) }
    }
  }
}

spec fn State.has_belief_before(
  self,
  episode_id: Text,
  at: Int,
  id: Text,
  character_id: Text,
) -> Bool {
  any source_id: Text {
    any i, belief in @saved_script(source_id) {
      belief.is_belief(id, character_id)
        and (@is_earlier(source_id, episode_id) or (source_id == episode_id and i < at))
    }
  }
}

spec fn State.is_earlier(self, id: Text, other_id: Text) -> Bool {
  @episodes.row(id) is some(one)
    and @episodes.row(other_id) is some(other)
    and (one.season, one.number) < (other.season, other.number)
}
