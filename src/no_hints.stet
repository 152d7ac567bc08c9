// Proves that nothing on a viewer's checklist depends on a draft that they haven't checked off. It
// works as no_spoilers.stet does, which covers their guide. checklist.stet covers the refusal
// to check one off.
import server/backend { Now, User }
import server/private_rows { Private }
import /share/schedule { AirDate }
import ./access
import ./checklist
import ./lineups
import ./no_spoilers { reply }
import ./seen { has_checked_off, is_out, may_know_of, saved_air_date, saved_checklist }
import ./state { SavedEpisode, Script, State }

// It makes no difference what a draft is called, where it comes in the story, when it will come
// out, what it reveals, or whether it's there at all. A row that's none is deleted.
pub fn hides_draft(
  edit db: State,
  user: User,
  now: Now,
  draft_id: Text,
  draft: SavedEpisode?,
  script: Private<Script>?,
) -> ProofOnly<Bool> fails nothing {
  proved require not is_out(db, now, draft_id) and not has_checked_off(db, user.id, draft_id)
  proved require if draft is some(row) { not row.premiere.is_out(now) }

  claim result

  before = copy db
  if draft is some(row) { db.episodes.put(draft_id, row) } else { db.episodes.remove(draft_id) }
  if script is some(row) { db.scripts.put(draft_id, row) } else { db.scripts.remove(draft_id) }
  list_alike(before, db, user, now)
}

// Nor does its air date, in any order.
pub fn hides_air_date(
  edit db: State,
  user: User,
  now: Now,
  draft_id: Text,
  order_id: Text,
  air_date: AirDate,
) -> ProofOnly<Bool> fails nothing {
  proved require not is_out(db, now, draft_id) and not has_checked_off(db, user.id, draft_id)

  claim result

  before = copy db
  var order = db.orders.get(order_id) else return proof_only(true)
  order.air_dates[draft_id] = air_date
  db.orders.put(order_id, order)
  list_alike(before, db, user, now)
}

// Whether two stores agree on a viewer's checklist, on the orders' names and sequences, and on the
// episodes that the viewer may know of. They may differ in anything else.
spec fn look_alike(one: State, other: State, user_id: Text, now: Moment) -> Bool {
  identical(saved_checklist(one, user_id), saved_checklist(other, user_id))
    and (every id: Text {
      one.orders.row(id)?.name == other.orders.row(id)?.name
        and one.orders.row(id)?.episode_ids == other.orders.row(id)?.episode_ids
    })
    and every id: Text {
      order_id = saved_checklist(one, user_id).order_id
      may_know_of(one, user_id, now, id) == may_know_of(other, user_id, now, id)
        and if may_know_of(one, user_id, now, id) {
          identical(one.episodes.row(id), other.episodes.row(id))
            and saved_air_date(one, order_id, id) == saved_air_date(other, order_id, id)
        }
    }
}

fn list_alike(one: State, other: State, user: User, now: Now) -> ProofOnly<Bool> fails nothing {
  proved require look_alike(one, other, user.id, now)

  claim result

  own = access.checklist(one, user)
  (listed, also_listed) =
    (access.episodes_out_or_kept(one, own, now), access.episodes_out_or_kept(other, own, now))
  proof same_members_sorted(listed, also_listed, (a, b) => a.id < b.id)
  prove identical(listed, also_listed)
  (orders, other_orders) = (access.orders_by_id(one), access.orders_by_id(other))
  proof same_members_sorted(orders, other_orders, (a, b) => a.id < b.id)
  in_story = lineups.by_number(listed)
  (aired, also_aired) =
    (lineups.as_aired(one, own.order_id, in_story), lineups.as_aired(other, own.order_id, in_story))
  prove identical(aired, also_aired)
  prove every it in aired { listed.any(known => known.id == it.id) }
  prove every it in aired { may_know_of(one, user.id, now, it.id) }
  (airings, other_airings) =
    (lineups.airings(one, own.order_id, in_story), lineups.airings(other, own.order_id, in_story))
  prove identical(airings, other_airings)
  first = reply(() => checklist.mine(user, now, one))
  second = reply(() => checklist.mine(user, now, other))
  proof_only(identical(first, second))
}
