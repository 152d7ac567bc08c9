// The orders in which the episodes air around the world. An order only arranges a checklist, and
// makes no difference to a guide.
import calls { Edit, Seen }
import server/backend { Staff, Tx }
import /share/story { Episode, Order, OrderName }
import ./access
import ./state { SavedOrder, State }

pub data Lineup { order: Order, episodes: List<Episode> }

export query list(_: Staff, db: State) -> List<Lineup> {
  access.orders(db).map(order => Lineup { order, episodes: access.episodes_as_aired(db, order.id) })
}

export mutation add(_: Staff, edit db: State, edit tx: Tx, name: OrderName) {
  db.orders.insert(state.new_id(edit tx), SavedOrder { name })
}

export mutation rename(_: Staff, edit db: State, id: Text, name: Edit<OrderName>) -> OrderName {
  saved = access.order(db, id)
  new_name = name.over(saved.name)
  db.orders.put(id, SavedOrder { ..saved, name: new_name })
  new_name
}

// Puts an episode just before another, or else last. Since this isn't sent the whole list, two
// writers' moves are both kept.
export mutation move(_: Staff, edit db: State, id: Text, episode_id: Text, before_id: Text?) {
  saved = access.order(db, id)
  moved = access.episode(db, episode_id)
  var ids = access.episodes_as_aired(db, id).map(it => it.id).filter(it => it != moved.id)
  place = if before_id is some(next_id) {
    ids.find_where(it => it == next_id)
      else fail calls.invalid("The episodes have changed. Move it again.")
  } else {
    ids.size
  }

  ids.insert(place, moved.id)
  db.orders.put(id, SavedOrder { ..saved, episode_ids: ids })
}

export mutation delete(_: Staff, edit db: State, seen: Seen<Order>) {
  id = seen.value.id
  seen.check_unchanged(Order { id, name: access.order(db, id).name })
  db.orders.remove(id)
}
