// The episodes that a viewer has checked off.
import server/backend { Tx, User }
import server/private_rows { Private }
import /share/story { Episode }
import ./access
import ./state { State }

pub data Item { episode: Episode, is_seen: Bool }
pub data MyList { items: List<Item> }

export query mine(user: User, db: State) -> MyList {
  own = access.checklist(db, user)
  MyList {
    items: access.episodes(db).map(episode => Item { episode, is_seen: own.seen.has(episode.id) }),
  }
}

// This takes the new value and not a toggle, since the screen may be out of date.
export mutation set_seen(user: User, edit db: State, edit tx: Tx, episode_id: Text, is_seen: Bool) {
  set_all_seen(user, edit db, edit tx, [episode_id], is_seen)
}

// The page names each episode that it showed, so one that a writer has slipped in since isn't
// checked off along with them.
export mutation set_all_seen(
  user: User,
  edit db: State,
  edit tx: Tx,
  episode_ids: List<Text>,
  is_seen: Bool,
) {
  var own = access.checklist(db, user)
  for id in episode_ids {
    if is_seen { own.seen.add(access.episode(db, id).id) } else { own.seen.swap_remove(id) }
  }

  db.checklists.put(tx.user_id, Private(tx.user_id, own))
}
