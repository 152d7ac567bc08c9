// Writers say when each episode comes out. Nothing here reads a checklist, so they can't tell
// whether anyone has kept one that they withdraw.
import calls { Edit, Seen }
import server/backend { Now, Staff }
import /share/questions { Question }
import /share/schedule { Premiere, Stage }
import /share/story { Episode }
import ./access
import ./seen { has_been_out, is_out }
import ./state { State }

pub data Status { premiere: Premiere, stage: Stage }

export query of(writer: Staff, now: Now, db: State, id: Text) -> Status {
  claim if succeeds {
    (result.stage is :out) == is_out(db, now, id)
      and (result.stage is :draft) != has_been_out(db, now, id)
  }

  Status { premiere: access.premiere(db, writer, id), stage: access.stage(db, writer, now, id) }
}

export mutation set(
  writer: Staff,
  now: Now,
  edit db: State,
  id: Text,
  change: Edit<Premiere>,
  is_confirmed: Bool = false,
) -> Premiere {
  claim if succeeds { db.episodes.row(id)?.premiere == result }
  claim if succeeds { Edit<Premiere>.over(self: change) returned result }

  // No episode is released or withdrawn at once unless the writer has agreed to it.
  claim is_confirmed or every other: Text { is_out(db, now, other) == is_out(old db, now, other) }

  // A withdrawal is remembered, and a postponement before the premiere isn't one.
  claim every other: Text {
    has_been_out(db, now, other) == (is_out(db, now, other) or has_been_out(old db, now, other))
  }

  was = access.premiere(db, writer, id)
  premiere = change.over(was)
  if premiere.is_out(now) != was.is_out(now) and not is_confirmed {
    fail (if was.is_out(now) { Question.withdrawal } else { Question.release }).refusal()
  }

  save(edit db, now, id, premiere)
  premiere
}

// An episode that has come out in the meantime keeps the premiere that it had.
export mutation release_now(writer: Staff, now: Now, edit db: State, seen: Seen<Episode>) {
  claim if succeeds {
    every id: Text {
      is_out(db, now, id) == (id == seen.value.id or is_out(old db, now, id))
    }
  }

  id = seen.value.id
  seen.check_unchanged(access.episode(db, writer, id))
  if not access.premiere(db, writer, id).is_out(now) { save(edit db, now, id, :at(now)) }
}

fn save(edit db: State, now: Moment, id: Str, premiere: Premiere) {
  _ = db.episodes.update(id, episode => {
    if episode.premiere.is_out(now) { episode.was_out = true }
    episode.premiere = premiere
  })
}
