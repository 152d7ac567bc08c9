// The writers' facts. Each is saved in the script of the episode that reveals it.
import calls { Edit, Seen }
import server/backend { Now, Staff, Tx }
import server/private_rows { Private }
import /share/questions { Question }
import /share/story { Fact, FactDetails }
import ./access
import ./continuity { SavedFact }
import ./seen { has_been_out, is_out }
import ./state { Script, State }
import ./threads { Thread, threads_of }

export query in_episode(writer: Staff, db: State, episode_id: Text) -> List<Thread> {
  threads_of(access.all_facts(db, writer), it => it.episode.id == episode_id)
}

export query about(writer: Staff, db: State, character_id: Text) -> List<Thread> {
  threads_of(access.all_facts(db, writer), it => it.names(character_id))
}

// The fact form needs no ties, and a mask that's often unmasked has a great many. The fact that's
// being edited is here whoever it was about, since only its place says which of them come first.
export query beliefs(
  writer: Staff,
  db: State,
  character_id: Text,
  edited_id: Text? = none,
) -> List<Fact> {
  access.all_facts(db, writer).filter(it => it.names(character_id) or edited_id == it.id)
}

export mutation add(writer: Staff, edit db: State, edit tx: Tx, details: FactDetails) -> Text {
  claim if succeeds {
    is_saved(db, result, details) and leaves_the_rest(old db, db, result)
  }

  id = state.new_id(edit tx)
  save(edit db, writer, id, details)
  if not db.has_continuity() {
    fail calls.invalid("A fact can only disprove an earlier belief about the same character.")
  }

  id
}

export mutation update(
  writer: Staff,
  now: Now,
  edit db: State,
  id: Text,
  change: Edit<FactDetails>,
  is_confirmed: Bool = false,
) -> FactDetails {
  claim if succeeds { is_saved(db, id, result) and leaves_the_rest(old db, db, id) }

  // What's saved is what the writer typed.
  claim if succeeds { Edit<FactDetails>.over(self: change) returned result }

  // The order in an episode decides which of two unmaskings stands, so an edit keeps it.
  claim if succeeds { keeps_its_place(old db, db, result.episode_id, id) }

  // A fact that was only in drafts doesn't reach another episode that has ever been out unless the
  // writer has agreed.
  claim if succeeds and not is_confirmed and has_been_out(db, now, result.episode_id) {
    any episode_id: Text {
      (is_out(db, now, episode_id) or episode_id == result.episode_id)
        and (old db).saved_script(episode_id).any(it => it.id == id)
    }
  }

  saved = access.fact(db, writer, id)
  details = change.over(saved.details())
  is_moved = details.episode_id != saved.episode.id
  if is_moved { remove(edit db, writer, saved) }
  save(edit db, writer, id, details)
  if not db.has_continuity() {
    fail calls.invalid(
      "A belief has to come before the fact that disproves it, and be about the same character."
    )
  }

  if is_moved and not is_confirmed and access.stage(db, writer, now, saved.episode.id) is not :out {
    match access.stage(db, writer, now, details.episode_id) {
      :out => fail Question.fact_let_out.refusal()
      :withdrawn => fail Question.fact_into_withdrawn.refusal()
      :draft => {}
    }
  }

  details
}

// If the disproof were dropped along with a belief, retyping that belief would make it true again.
export mutation delete(writer: Staff, edit db: State, seen: Seen<Fact>) {
  claim if succeeds { leaves_the_rest(old db, db, seen.value.id) }

  saved = access.fact(db, writer, seen.value.id)
  seen.check_unchanged(saved)
  remove(edit db, writer, saved)
  if not db.has_continuity() {
    fail calls.invalid("A later fact disproves this one. Edit or delete that first.")
  }
}

fn save(edit db: State, writer: Staff, id: Str, details: FactDetails) {
  claim if succeeds {
    is_saved(db, id, details) and leaves_the_rest(old db, db, id)
  }

  claim if succeeds { keeps_its_place(old db, db, details.episode_id, id) }
  claim if succeeds and (old db).is_whole() { db.is_whole() }

  FactDetails { episode_id, text, really_id, disproves, .. } = details
  character_id =
    details.character_id else fail calls.invalid("Choose who this is about.", field: "character_id")
  if really_id == some(character_id) {
    fail calls.invalid("Choose someone else to be behind the mask.", field: "really_id")
  }

  fact = SavedFact { id, character_id, text, really_id, disproves }
  for named_id in fact.character_ids() { _ = access.character(db, writer, named_id) }
  prove db.has_cast_of(fact)

  var facts = access.script(db, writer, episode_id)
  if facts.find_where(it => it.id == id) is some(i) { facts[i] = fact } else { facts.push(fact) }
  put_script(edit db, episode_id, facts)
}

fn remove(edit db: State, writer: Staff, fact: Fact) {
  claim if succeeds { leaves_the_rest(old db, db, fact.id) }
  claim every id: Text {
    id == fact.episode.id or db.saved_script(id) == (old db).saved_script(id)
  }

  claim if succeeds and (old db).is_whole() { db.is_whole() }

  episode_id = fact.episode.id
  facts = access.script(db, writer, episode_id).filter(it => it.id != fact.id)
  put_script(edit db, episode_id, facts)
}

fn put_script(edit db: State, episode_id: Text, take facts: List<SavedFact>) {
  proved require db.episodes.has(episode_id)
  proved require if db.is_whole() {
    every it in facts { db.has_cast_of(it) }
  }

  claim if (old db).is_whole() { db.is_whole() }
  claim every id: Text {
    db.saved_script(id) == if id == episode_id { old facts } else { (old db).saved_script(id) }
  }

  db.scripts.put(episode_id, Private(episode_id, Script { facts }))
}

spec fn is_saved(db: State, id: Text, details: FactDetails) -> Bool {
  any it in db.saved_script(details.episode_id) {
    it.id == id
      and some(it.character_id) == details.character_id
      and it.text == details.text
      and it.really_id == details.really_id
      and it.disproves == details.disproves
  }
}

// Every other fact keeps its episode, its place there and its disproofs.
spec fn leaves_the_rest(before: State, after: State, id: Text) -> Bool {
  every episode_id: Text {
    after.saved_script(episode_id).filter(it => it.id != id)
      == before.saved_script(episode_id).filter(it => it.id != id)
  }
}

spec fn keeps_its_place(before: State, after: State, episode_id: Text, id: Text) -> Bool {
  (was, now) = (before.saved_script(episode_id), after.saved_script(episode_id))
  if was.any(it => it.id == id) { now.map(it => it.id) == was.map(it => it.id) }
}
