// The episodes that a viewer has checked off.
import calls { CallError }
import server/backend { Now, User }
import server/private_rows { Private }
import /share/schedule { Airing }
import /share/story { Episode, Order }
import ./access
import ./lineups
import ./seen { has_checked_off, is_waiting_for, knows_is_false, may_know_of, saved_checklist }
import ./state { Checklist, State }

pub data Item { episode: Episode, is_seen: Bool }

// `awaited` has the episodes that are out, but haven't aired in this order and aren't checked off.
pub data MyList { items: List<Item>, awaited: List<Airing>, orders: List<Order>, order_id: Text }

export query mine(user: User, now: Now, db: State) -> MyList {
  // Every episode that's out or kept is in one of the two lists, and no other is in either.
  claim succeeds and every id: Text {
    result.items.any(it => it.episode.id == id)
      == (may_know_of(db, user.id, now, id) and not is_waiting_for(db, user.id, now, id))
  }

  claim succeeds and every id: Text {
    result.awaited.any(it => it.episode.id == id)
      == (may_know_of(db, user.id, now, id) and is_waiting_for(db, user.id, now, id))
  }

  claim succeeds
    and every it in result.items { it.is_seen == has_checked_off(db, user.id, it.episode.id) }

  own = access.checklist(db, user)
  in_story = lineups.by_number(access.episodes_out_or_kept(db, own, now))
  listed = lineups.airings(db, own.order_id, in_story)
  here = listed.filter(it => not is_awaited(own, now, it)).map(it => it.episode)
  orders = access.orders(db)
  MyList {
    items: here.map(episode => Item { episode, is_seen: own.seen.has(episode.id) }),
    awaited: listed.filter(it => is_awaited(own, now, it)),
    orders,
    order_id: if orders.any(it => it.id == own.order_id) { own.order_id } else { "" },
  }
}

fn is_awaited(own: Checklist, now: Moment, airing: Airing) -> Bool {
  not own.seen.has(airing.episode.id) and not airing.air_date.has_come(now)
}

export mutation choose_order(user: User, edit db: State, order_id: Text) {
  claim succeeds == (order_id == "" or db.orders.has(order_id))
  claim if succeeds { saved_checklist(db, user.id).order_id == order_id }
  claim identical(saved_checklist(db, user.id).seen, saved_checklist(old db, user.id).seen)

  if order_id != "" { _ = access.order(db, order_id) }
  save(edit db, user, Checklist { ..access.checklist(db, user), order_id })
}

// This takes the new value and not a toggle, since the screen may be out of date.
export mutation set_seen(user: User, now: Now, edit db: State, episode_id: Text, is_seen: Bool) {
  claim succeeds == (not is_seen or may_know_of(old db, user.id, now, episode_id))
  claim if fails {
    fails CallError(refusal) and refusal == access.no_such_episode()
  }

  claim if succeeds { sets_only(old db, db, user.id, [episode_id], is_seen) }

  set_all_seen(user, now, edit db, [episode_id], is_seen)
}

// Checks off these episodes, and returns those that weren't already, for Undo. The page names each
// one that it showed, so one that a writer has slipped in since isn't checked off along with them.
// Nor is one that hasn't aired, which a page that's behind may name.
export mutation catch_up(
  user: User,
  now: Now,
  edit db: State,
  episode_ids: List<Text>,
) -> List<Text> {
  claim succeeds == every id in episode_ids { may_know_of(old db, user.id, now, id) }
  claim if fails {
    fails CallError(refusal) and refusal == access.no_such_episode()
  }

  spec aired = episode_ids.filter(id => not is_waiting_for(old db, user.id, now, id))
  claim if succeeds { sets_only(old db, db, user.id, aired, true) }

  // So unchecking them takes back this call's checks, and no others.
  claim if succeeds {
    every id: Text {
      result.has(id) == (has_checked_off(db, user.id, id) != has_checked_off(old db, user.id, id))
    }
  }

  own = access.checklist(db, user)

  // A draft is refused even if it hasn't aired, since to skip it would tell it from a made-up id.
  access.check_listed(db, own, now, episode_ids)
  new_ids =
    lineups.aired_among(db, own.order_id, now, episode_ids).filter(id => not own.seen.has(id))
  set_all_seen(user, now, edit db, new_ids, true)
  new_ids
}

export mutation set_all_seen(
  user: User,
  now: Now,
  edit db: State,
  episode_ids: List<Text>,
  is_seen: Bool,
) {
  claim succeeds
    == (not is_seen or every id in episode_ids { may_know_of(old db, user.id, now, id) })
  claim if fails {
    fails CallError(refusal) and refusal == access.no_such_episode()
  }

  claim if succeeds { sets_only(old db, db, user.id, episode_ids, is_seen) }

  claim if (old db).is_valid() { db.is_valid() }

  // Whatever has been crossed out stays so, whatever is watched next.
  claim if succeeds and is_seen {
    every id: Text {
      if knows_is_false(old db, user.id, id) { knows_is_false(db, user.id, id) }
    }
  }

  var own = access.checklist(db, user)
  if is_seen { access.check_listed(db, own, now, episode_ids) }
  for done, id in episode_ids {
    invariant every other: Text {
      own.seen.has(other)
        == if episode_ids[..done].has(other) {
          is_seen
        } else {
          has_checked_off(db, user.id, other)
        }
    }

    if is_seen { own.seen.add(id) } else { own.seen.swap_remove(id) }
  }

  spec before = db
  save(edit db, user, own)
  proof seen.watching_more(before, db, user.id)
}

fn save(edit db: State, user: User, own: Checklist) {
  db.checklists.put(user.id, Private(user.id, own))
}

// These episodes are checked off just if `is_seen`, and the rest of the checklist is as it was.
spec fn sets_only(
  before: State,
  after: State,
  user_id: Text,
  episode_ids: [Text],
  is_seen: Bool,
) -> Bool {
  saved_checklist(after, user_id).order_id == saved_checklist(before, user_id).order_id
    and every id: Text {
      has_checked_off(after, user_id, id)
        == if episode_ids.has(id) { is_seen } else { has_checked_off(before, user_id, id) }
    }
}
