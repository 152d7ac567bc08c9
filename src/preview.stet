// Shows writers the guide of a viewer who is partway through an airing order.
import server/backend { Staff }
import /share/story { Episode, Order }
import ./access
import ./cards { Card }
import ./copies
import ./entries { Entry }
import ./lineups
import ./state { State }

pub data Preview {
  orders: List<Order>,
  episode_count: Int,
  watched: List<Episode>,
  cards: List<Card>,
  entries: List<Entry>,
}

export query after(writer: Staff, db: State, order_id: Text, count: Int) -> Preview {
  aired = lineups.as_aired(db, order_id, access.episodes_with_drafts(db, writer))
  watched = aired[..count.clamp(0, aired.size)]
  guide = entries.build(access.previewed_facts(db, writer, watched))
  Preview {
    orders: access.orders(db),
    episode_count: aired.size,
    watched,
    cards: cards.search(guide, ""),
    entries: guide.map(copies.shorten),
  }
}
