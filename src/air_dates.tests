// When episodes air in each order, and what that does to a checklist.
import calls { Edit, Seen }
import server/scenarios { TestClient, day }
import /share/schedule { AirDate }
import /share/story { EpisodeDetails, OrderDetails }
import ./checklist
import ./episodes
import ./main { play }
import ./orders { Lineup }
import ./premieres { NextSeason, expect_hidden, listed_codes }

with scenarios

fn lineup_of(writer: TestClient, name: Str) -> Lineup {
  writer.send(Server.orders.list()).first_where(it => it.order.name == name) else never
}

fn set_air_date(writer: TestClient, order_name: Str, episode_id: Text, air_date: AirDate) {
  Lineup { order, slots } = lineup_of(writer, order_name)
  was = slots.first_where(it => it.episode.id == episode_id)?.air_date else never
  _ = writer.send(Server.orders.set_air_date(order.id, episode_id, [], Edit.of(was, air_date)))
}

fn awaited_codes(viewer: TestClient) -> List<Text> {
  viewer.send(Server.checklist.mine()).awaited.map(it => it.episode.code())
}

test "an air date neither lets a draft out nor hints at it" {
  play(() => {
    NextSeason { writer, ann, finale, .. } = NextSeason()
    now = Clock.now()
    ann.send(Server.checklist.choose_order(lineup_of(writer, "Brazil").order.id))
    before = ann.post_call(Server.checklist.mine()).body
    air_dates: List<AirDate> = [:at(now - day), :at(now + day * 7), :not_scheduled]
    for air_date in air_dates {
      set_air_date(writer, "Brazil", finale, air_date)
      expect ann.post_call(Server.checklist.mine()).body == before
      expect_hidden(ann, finale)
    }
  })
}

test "catching up from a page that's behind skips what hasn't aired" {
  play(() => {
    NextSeason { show, writer, bo, .. } = NextSeason()
    bo.send(Server.checklist.choose_order(lineup_of(writer, "Japan").order.id))
    shown = bo.send(Server.checklist.mine()).items[..3].map(it => it.episode.id)
    set_air_date(writer, "Japan", show.episode(:ladder), :not_scheduled)
    expect bo.send(Server.checklist.catch_up(shown)) == [show.episode(:blink), show.episode(:ball)]
    expect awaited_codes(bo) == ["S2 E2"]
  })
}

test "an air date stays with its episode through a move, a renaming or a new number" {
  play(() => {
    NextSeason { show, writer, bo, .. } = NextSeason()
    (japan, ladder) = (lineup_of(writer, "Japan").order, show.episode(:ladder))
    bo.send(Server.checklist.choose_order(japan.id))
    set_air_date(writer, "Japan", ladder, :not_scheduled)
    writer.send(Server.orders.move(japan.id, ladder, none))
    _ = writer.send(Server.orders.rename(japan.id, Edit.of(japan.details(), OrderDetails {
      name: "NHK",
    })))

    was = writer.send(Server.episodes.one(ladder)).details()
    _ = writer.send(Server.episodes.update(ladder, Edit.of(was, EpisodeDetails {
      ..was,
      number: 9,
    })))

    expect awaited_codes(bo) == ["S2 E9"]

    writer.send(Server.orders.delete(Seen.of(lineup_of(writer, "NHK").order)))
    expect awaited_codes(bo).is_empty() and listed_codes(bo).size == 10
  })
}

test "an air date isn't saved over another writer's, nor for the story's order or a missing episode" {
  play(() => {
    NextSeason { writer, finale, .. } = NextSeason()
    japan = lineup_of(writer, "Japan").order.id
    change = Edit.of(AirDate.with_premiere, AirDate.not_scheduled)
    expect writer.send(Server.orders.set_air_date("", finale, [], change)) fails e
      and e.kind is :not_found
    expect writer.send(Server.orders.set_air_date(japan, finale, ["gone"], change)) fails e
      and e.kind is :not_found
    set_air_date(writer, "Japan", finale, :at(Clock.now()))
    expect writer.send(Server.orders.set_air_date(japan, finale, [], change)) fails e
      and e.code == "changed_elsewhere"
  })
}
