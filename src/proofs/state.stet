// The steps from a list of all the facts, which `has_continuity` tests, to the saved rows.
part of state

import ../continuity { all_look_back, is_earlier_belief }

spec fn State.is_story_order(self, ids: [Text]) -> Bool {
  (every id: Text { ids.has(id) == @episodes.has(id) }) and every b in 0..ids.size {
    every a in 0..b { @is_earlier(ids[a], ids[b]) }
  }
}

spec fn State.scripts_of(self, ids: [Text]) -> [SavedFact] { ids.flat_map(id => @saved_script(id)) }

spec fn State.looks_back_from(self, episode_id: Text) -> Bool {
  every at, twist in @saved_script(episode_id) {
    every id in twist.disproves { @has_belief_before(episode_id, at, id, twist.character_id) }
  }
}

spec fn has_belief(facts: [SavedFact], id: Text, character_id: Text) -> Bool {
  any belief in facts { belief.is_belief(id, character_id) }
}

spec fn may_follow(earlier: [SavedFact], script: [SavedFact]) -> Bool {
  every at, twist in script {
    every id in twist.disproves {
      has_belief(earlier, id, twist.character_id)
        or is_earlier_belief(script, at, id, twist.character_id)
    }
  }
}

proof fn reading_in_order(db: State, ids: [Text]) {
  require db.is_story_order(ids) and db.has_every_episode()

  claim all_look_back(db.scripts_of(ids)) == db.only_looks_back()

  reading_the_first(db, ids, ids.size)
  prove ids[..ids.size] == ids
  prove db.only_looks_back() == every id: Text { db.looks_back_from(id) }
  prove every id: Text { ids.has(id) or db.looks_back_from(id) }
}

proof fn reading_the_first(db: State, ids: [Text], count: Int) {
  require db.is_story_order(ids) and 0 <= count <= ids.size

  claim all_look_back(db.scripts_of(ids[..count]))
    == every i in 0..count { db.looks_back_from(ids[i]) }

  if count == 0 { return }
  (earlier, script) = (db.scripts_of(ids[..count - 1]), db.saved_script(ids[count - 1]))
  reading_the_first(db, ids, count - 1)
  prove db.scripts_of(ids[..count]) == earlier + script
  adding_a_script(earlier, script)
  following_in_order(db, ids, count - 1)
}

proof fn adding_a_script(earlier: [SavedFact], script: [SavedFact]) {
  claim all_look_back(earlier + script) == (all_look_back(earlier) and may_follow(earlier, script))

  both = earlier + script
  prove every at in 0..earlier.size {
    every id: Text {
      every who: Text {
        is_earlier_belief(both, at, id, who) == is_earlier_belief(earlier, at, id, who)
      }
    }
  }

  prove every i in 0..script.size { both[earlier.size + i] == script[i] }
  prove every at in 0..script.size {
    every id: Text {
      every who: Text {
        is_earlier_belief(both, earlier.size + at, id, who)
          == (has_belief(earlier, id, who) or is_earlier_belief(script, at, id, who))
      }
    }
  }

  prove every at in 0..earlier.size {
    continuity.only_looks_back(both, at) == continuity.only_looks_back(earlier, at)
  }

  prove may_follow(earlier, script)
    == every at in 0..script.size { continuity.only_looks_back(both, earlier.size + at) }
}

proof fn following_in_order(db: State, ids: [Text], next: Int) {
  require db.is_story_order(ids) and 0 <= next < ids.size

  claim may_follow(db.scripts_of(ids[..next]), db.saved_script(ids[next]))
    == db.looks_back_from(ids[next])

  prove every id: Text { ids[..next].has(id) == db.is_earlier(id, ids[next]) }
  prove every id: Text {
    every who: Text {
      has_belief(db.scripts_of(ids[..next]), id, who)
        == any source_id in ids[..next] { has_belief(db.saved_script(source_id), id, who) }
    }
  }
}
