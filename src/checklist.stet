// The episodes that a viewer has checked off.
import server/backend { Tx, User }
import server/private_rows { Private }
import /share/story { Episode, Order }
import ./access
import ./state { Checklist, State }

pub data Item { episode: Episode, is_seen: Bool }
pub data MyList { items: List<Item>, orders: List<Order>, order_id: Text }

export query mine(user: User, db: State) -> MyList {
  own = access.checklist(db, user)
  aired = access.episodes_as_aired(db, own.order_id)
  orders = access.orders(db)
  MyList {
    items: aired.map(episode => Item { episode, is_seen: own.seen.has(episode.id) }),
    orders,
    order_id: if orders.any(it => it.id == own.order_id) { own.order_id } else { "" },
  }
}

export mutation choose_order(user: User, edit db: State, edit tx: Tx, order_id: Text) {
  if order_id != "" { _ = access.order(db, order_id) }
  save(edit db, tx, Checklist { ..access.checklist(db, user), order_id })
}

// This takes the new value and not a toggle, since the screen may be out of date.
export mutation set_seen(user: User, edit db: State, edit tx: Tx, episode_id: Text, is_seen: Bool) {
  set_all_seen(user, edit db, edit tx, [episode_id], is_seen)
}

// The page names each episode that it showed, so one that a writer has slipped in since isn't
// checked off along with them.
export mutation set_all_seen(
  user: User,
  edit db: State,
  edit tx: Tx,
  episode_ids: List<Text>,
  is_seen: Bool,
) {
  var own = access.checklist(db, user)
  for id in episode_ids {
    if is_seen { own.seen.add(access.episode(db, id).id) } else { own.seen.swap_remove(id) }
  }

  save(edit db, tx, own)
}

fn save(edit db: State, tx: Tx, own: Checklist) {
  db.checklists.put(tx.user_id, Private(tx.user_id, own))
}
