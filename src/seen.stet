// What a viewer has seen, for claims to speak of. This goes by the saved rows, and calls none of the
// code that it judges.
import server/private_rows
import ./state { Checklist, State }

pub spec fn saved_checklist(db: State, user_id: Text) -> Checklist {
  stored = db.checklists.row(user_id) else return Checklist {}
  stored.read(private_rows.read_as(stored.owner)) else Checklist {}
}

pub spec fn has_ticked(db: State, user_id: Text, episode_id: Text) -> Bool {
  saved_checklist(db, user_id).seen.has(episode_id)
}
