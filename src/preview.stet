// Shows writers the guide of a viewer who is partway through an airing order.
import server/backend { Staff }
import /share/story { Episode, Order }
import ./access
import ./cards { Card }
import ./entries { Entry }
import ./copies
import ./state { State }

pub data Preview {
  orders: List<Order>,
  episode_count: Int,
  watched: List<Episode>,
  cards: List<Card>,
  entries: List<Entry>,
}

export query after(writer: Staff, db: State, order_id: Text, count: Int) -> Preview {
  aired = access.episodes_as_aired(db, writer, order_id)
  watched = aired[..count.clamp(0, aired.size)]
  guide = entries.build(access.previewed_facts(db, writer, watched))
  Preview {
    orders: access.orders(db),
    episode_count: aired.size,
    watched,
    cards: cards.search(guide, ""),
    entries: guide.map(copies.shorten),
  }
}
