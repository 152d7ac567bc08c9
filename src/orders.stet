// The orders in which the episodes air around the world. An order only arranges a checklist and
// says what has aired, and makes no difference to a guide.
import calls { Edit, Seen }
import unicode
import server/backend { Staff, Tx }
import /share/schedule { AirDate, Airing }
import /share/story { Order, OrderDetails, OrderName }
import ./access
import ./lineups
import ./seen { saved_air_date }
import ./state { SavedOrder, State }

pub data Lineup { order: Order, airings: List<Airing> }

export query list(writer: Staff, db: State) -> List<Lineup> {
  in_story = access.episodes_with_drafts(db, writer)
  access.orders(db).map(order => Lineup { order, airings: lineups.airings(db, order.id, in_story) })
}

export mutation add(_: Staff, edit db: State, edit tx: Tx, name: OrderName) {
  save(edit db, state.new_id(edit tx), SavedOrder { name })
}

export mutation rename(
  _: Staff,
  edit db: State,
  id: Text,
  change: Edit<OrderDetails>,
) -> OrderDetails {
  claim if succeeds { has_same_air_dates(old db, db) }

  saved = access.order(db, id)
  details = change.over(OrderDetails { name: saved.name })
  save(edit db, id, SavedOrder { ..saved, name: details.name })
  details
}

// Puts an episode just before another, or else last. Since this isn't sent the whole list, two
// writers' moves are both kept.
export mutation move(writer: Staff, edit db: State, id: Text, episode_id: Text, before_id: Text?) {
  claim if succeeds { has_same_air_dates(old db, db) }

  saved = access.order(db, id)
  moved = access.episode(db, writer, episode_id)
  aired = lineups.as_aired(db, id, access.episodes_with_drafts(db, writer))
  var ids = aired.map(it => it.id).filter(it => it != moved.id)
  place = if before_id is some(next_id) {
    ids.find_where(it => it == next_id)
      else fail calls.invalid("The episodes have changed. Move it again.")
  } else {
    ids.size
  }

  ids.insert(place, moved.id)

  // This doesn't test the name, since a show may have been saved with two alike.
  db.orders.put(id, SavedOrder { ..saved, episode_ids: ids })
}

// The page names each episode that it showed below this one, so one that has been moved there
// since keeps its date.
export mutation set_air_date(
  writer: Staff,
  edit db: State,
  id: Text,
  episode_id: Text,
  below_ids: List<Text>,
  change: Edit<AirDate>,
) -> AirDate {
  claim if succeeds { Edit<AirDate>.over(self: change) returned result }
  claim if succeeds {
    every order_id: Text {
      every other: Text {
        is_named = order_id == id and (other == episode_id or below_ids.has(other))
        saved_air_date(db, order_id, other)
          == if is_named { result } else { saved_air_date(old db, order_id, other) }
      }
    }
  }

  var order = access.order(db, id)
  air_date = change.over(lineups.air_date_in(order.air_dates, episode_id))
  named_ids = [episode_id] + below_ids
  for done, named_id in named_ids {
    invariant every other: Text {
      (order.air_dates.get(other) else :with_premiere)
        == if named_ids[..done].has(other) { air_date } else { saved_air_date(db, id, other) }
    }

    order.air_dates[access.episode(db, writer, named_id).id] = air_date
  }

  db.orders.put(id, order)
  air_date
}

export mutation delete(_: Staff, edit db: State, seen: Seen<Order>) {
  id = seen.value.id
  seen.check_unchanged(Order { id, name: access.order(db, id).name })
  db.orders.remove(id)
}

fn save(edit db: State, id: Str, order: SavedOrder) {
  if is_name_taken(db, id, order.name) {
    fail calls.invalid("Another airing order already has that name.", field: "name")
  }

  db.orders.put(id, order)
}

// Viewers pick an order by its name, so they couldn't tell two with the same one apart.
pub fn is_name_taken(db: State, own_id: Str, name: Str) -> Bool {
  name_key = unicode.name_key(name)
  access.orders(db).any(it => it.id != own_id and unicode.name_key(it.name) == name_key)
}

spec fn has_same_air_dates(before: State, after: State) -> Bool {
  every order_id: Text {
    every id: Text {
      saved_air_date(after, order_id, id) == saved_air_date(before, order_id, id)
    }
  }
}
