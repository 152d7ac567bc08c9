// Arranges episodes in an airing order, and reads their air dates. This only speaks of the episodes
// that it's given, which come from access.stet.
import /share/schedule { AirDate, Airing }
import /share/story { Episode }
import ./seen { saved_air_date }
import ./state { State }

pub fn by_number(episodes: [Episode]) -> List<Episode> {
  claim every id: Text {
    result.any(it => it.id == id) == episodes.any(it => it.id == id)
  }

  episodes.sorted_by(it => (it.season, it.number))
}

// Episodes that the order hasn't placed go last. If there's no such order, that's all of them.
pub fn as_aired(db: State, order_id: Str, in_story: [Episode]) -> List<Episode> {
  claim every id: Text {
    result.any(it => it.id == id) == in_story.any(it => it.id == id)
  }

  placed = Set.of(db.orders.get(order_id)?.episode_ids else [])
  in_story.sorted_by(it => placed.position(it.id) else placed.size)
}

// The episodes as they air, with their dates.
pub fn airings(db: State, order_id: Str, in_story: [Episode]) -> List<Airing> {
  claim every id: Text {
    result.any(it => it.episode.id == id) == in_story.any(it => it.id == id)
  }

  claim every it in result { it.air_date == saved_air_date(db, order_id, it.episode.id) }

  with_air_dates(db, order_id, as_aired(db, order_id, in_story))
}

fn with_air_dates(db: State, order_id: Str, shown: [Episode]) -> List<Airing> {
  claim result
    == shown.map(episode => Airing { episode, air_date: saved_air_date(db, order_id, episode.id) })

  dates = air_dates(db, order_id)
  shown.map(episode => Airing { episode, air_date: air_date_in(dates, episode.id) })
}

pub fn aired_among(db: State, order_id: Str, now: Moment, ids: [Text]) -> List<Text> {
  claim result == ids.filter(id => saved_air_date(db, order_id, id).has_come(now))

  dates = air_dates(db, order_id)
  ids.filter(id => air_date_in(dates, id).has_come(now))
}

// The story's order has none.
fn air_dates(db: State, order_id: Str) -> Map<Text, AirDate> {
  db.orders.get(order_id)?.air_dates else Map()
}

pub fn air_date_in(dates: Map<Text, AirDate>, episode_id: Str) -> AirDate {
  dates.get(episode_id) else :with_premiere
}
