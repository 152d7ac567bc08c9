// When episodes air in each order, and what that does to a checklist.
import calls { Edit, Seen }
import test_tabs { BrowserTab, css }
import time
import server/scenarios { TestClient, becomes_true, day, move_clock }
import /share/schedule { AirDate }
import /share/story { OrderDetails }
import ./checklist
import ./episodes
import ./guide
import ./helpers/shows { NextSeason }
import ./helpers/viewing { card_of, expect_hidden, listed_codes, open_tab_in }
import ./helpers/writing { episode_edit }
import ./main { play }
import ./orders { Lineup }
import ./premieres

with scenarios

fn lineup_of(writer: TestClient, name: Str) -> Lineup {
  writer.send(Server.orders.list()).first_where(it => it.order.name == name) else never
}

fn set_air_date(writer: TestClient, order_name: Str, episode_id: Text, air_date: AirDate) {
  Lineup { order, airings } = lineup_of(writer, order_name)
  was = airings.first_where(it => it.episode.id == episode_id)?.air_date else never
  _ = writer.send(Server.orders.set_air_date(order.id, episode_id, [], Edit.of(was, air_date)))
}

fn awaited_codes(viewer: TestClient) -> List<Text> {
  viewer.send(Server.checklist.mine()).awaited.map(it => it.episode.code())
}

fn up_next(tab: BrowserTab) -> List<Text> { tab.texts(css("li:has(.badge) .episode-code")) }

test "what hasn't aired waits at the end of the checklist, until it's checked off by itself"
    with test_tabs {
  play(() => {
    NextSeason { show, writer, bo, .. } = NextSeason()
    set_air_date(writer, "Brazil", show.episode(:blink), :not_scheduled)
    next_week = time.parse("2027-03-08T21:00:00Z") else never
    set_air_date(writer, "Brazil", show.episode(:ladder), :at(next_week))
    tab = open_tab_in("America/Sao_Paulo", bo, "/episodes")
    tab.type("Where you watch", "Brazil")
    expect tab.is_visible("0 of 8 episodes seen") and not tab.is_visible("You're caught up!")
    expect tab.texts(css(".awaited label")) == ["S1 E1", "S2 E2"]
    expect tab.texts(css(".air-date")) == ["Not scheduled", "Airs Mar 8, 2027, 6:00 PM"]
    expect not tab.screen().contains("Lighthouse") and not tab.screen().contains("Ladder")
    tab.click("Show title of S2 E2")
    expect tab.texts(css(".awaited label")) == ["S1 E1", "S2 E2 A Very Long Ladder"]
    tab.click("Hide title of S2 E2")

    tab.click("Seen all up to The Bottom of the Bay")
    expect tab.texts(css(".seen .episode-code"))
      == ["S1 E2", "S1 E6", "S1 E3", "S1 E4", "S1 E5", "S2 E1"]
    expect tab.is_visible("6 of 8 episodes seen") and up_next(tab) == ["S2 E4"]
    expect bo.send(Server.guide.entry(show.character(:pip))) fails e and e.kind is :not_found

    tab.click("S2 E2")
    expect tab.texts(css(".seen .episode-code"))[4..] == ["S1 E5", "S2 E2", "S2 E1"]
    expect tab.is_visible("7 of 9 episodes seen")
    expect card_of(bo, "Pip Thistle") == (["Captain Comet"], 3, 1)
    in_brazil = bo.send(Server.guide.search(""))
    tab.type("Where you watch", "Japan")
    expect tab.is_visible("7 of 10 episodes seen") and not tab.is_visible("Not on here yet")
    expect bo.send(Server.guide.search("")) == in_brazil
  })
}

test "an episode that's released only counts where it has aired" with test_tabs {
  play(() => {
    NextSeason { writer, ann, finale, .. } = NextSeason()
    set_air_date(writer, "Brazil", finale, :at(Clock.now() - day))
    set_air_date(writer, "Japan", finale, :at(Clock.now() + day * 7))
    writer.send(Server.premieres.release_now(Seen.of(writer.send(Server.episodes.one(finale)))))
    tab = ann.open_tab("/episodes")
    tab.type("Where you watch", "Brazil")
    expect tab.is_visible("10 of 11 episodes seen") and not tab.is_visible("You're caught up!")
    tab.type("Where you watch", "Japan")
    expect tab.is_visible("10 of 10 episodes seen") and tab.is_visible("You're caught up!")
    expect tab.texts(css(".awaited label")) == ["S3 E1"] and up_next(tab).is_empty()

    move_clock(day * 7)
    expect becomes_true(3s, () => up_next(tab) == ["S3 E1"])
  })
}

test "a writer marks an episode and all below it as not scheduled" with test_tabs {
  play(() => {
    NextSeason { writer, bo, .. } = NextSeason()
    desk = writer.open_tab("/writers/orders")
    desk.click("Air date of S1 E1 in Finland")
    desk.click("Not scheduled")
    desk.click("And all below it (5 episodes)")
    desk.click("Save")
    expect desk.texts(css(".airing:has(small) .episode-code"))
      == ["S1 E1", "S1 E2", "S1 E4", "S1 E6", "S2 E2", "S3 E1"]

    tab = bo.open_tab("/episodes")
    tab.type("Where you watch", "Finland")
    expect tab.is_visible("0 of 5 episodes seen")
    expect tab.texts(css(".awaited label")) == ["S1 E1", "S1 E2", "S1 E4", "S1 E6", "S2 E2"]

    // The first row's own date doesn't change here, but those below it still take it.
    desk.click("Air date of S2 E4 in Finland")
    desk.click("And all below it (6 episodes)")
    desk.click("Save")
    expect desk.count(css(".airing small")) == 0 and awaited_codes(bo).is_empty()
  })
}

test "a writer gives one episode an air date, in their own time zone" with test_tabs {
  play(() => {
    NextSeason { writer, .. } = NextSeason()
    desk = open_tab_in("Asia/Tokyo", writer, "/writers/orders")
    desk.click("Air date of S2 E2 in Japan")
    desk.click("At a date and time")
    expect desk.is_visible("In your time zone, Asia/Tokyo.")
    desk.type("Airs at", "2027-03-08T18:30")
    desk.click("Save")
    expect desk.texts(css(".airing small")) == ["Airs Mar 8, 2027, 6:30 PM"]
    expect lineup_of(writer, "Japan").airings[1].air_date
      == :at(time.parse("2027-03-08T09:30:00Z") else never)
    desk.click("Air date of S2 E2 in Japan")
    expect desk.value("Airs at") == "2027-03-08T18:30"
  })
}

test "a checklist on which nothing has aired still lists what's to come" with test_tabs {
  play(() => {
    NextSeason { writer, bo, .. } = NextSeason()
    japan = lineup_of(writer, "Japan")
    for airing in japan.airings {
      set_air_date(writer, "Japan", airing.episode.id, :not_scheduled)
    }

    bo.send(Server.checklist.choose_order(japan.order.id))
    tab = bo.open_tab("/episodes")
    expect tab.is_visible("0 of 0 episodes seen") and tab.count(css(".awaited li")) == 10
  })
}

test "an air date neither lets a draft out nor hints at it" {
  play(() => {
    NextSeason { writer, ann, finale, .. } = NextSeason()
    now = Clock.now()
    ann.send(Server.checklist.choose_order(lineup_of(writer, "Brazil").order.id))
    before = ann.post_call(Server.checklist.mine()).body
    air_dates: List<AirDate> = [:at(now - day), :at(now + day * 7), :not_scheduled]
    for air_date in air_dates {
      set_air_date(writer, "Brazil", finale, air_date)
      expect ann.post_call(Server.checklist.mine()).body == before
      expect_hidden(ann, finale)
    }
  })
}

test "catching up from a page that's behind skips what hasn't aired" {
  play(() => {
    NextSeason { show, writer, bo, .. } = NextSeason()
    bo.send(Server.checklist.choose_order(lineup_of(writer, "Japan").order.id))
    shown = bo.send(Server.checklist.mine()).items[..3].map(it => it.episode.id)
    set_air_date(writer, "Japan", show.episode(:ladder), :not_scheduled)
    expect bo.send(Server.checklist.catch_up(shown)) == [show.episode(:blink), show.episode(:ball)]
    expect awaited_codes(bo) == ["S2 E2"]
  })
}

test "an air date stays with its episode through a move, a renaming or a new number" {
  play(() => {
    NextSeason { show, writer, bo, .. } = NextSeason()
    (japan, ladder) = (lineup_of(writer, "Japan").order, show.episode(:ladder))
    bo.send(Server.checklist.choose_order(japan.id))
    set_air_date(writer, "Japan", ladder, :not_scheduled)
    writer.send(Server.orders.move(japan.id, ladder, none))
    _ = writer.send(Server.orders.rename(japan.id, Edit.of(japan.details(), OrderDetails {
      name: "NHK",
    })))

    _ = writer.send(episode_edit(writer.send(Server.episodes.one(ladder)), number: 9))
    expect awaited_codes(bo) == ["S2 E9"]

    writer.send(Server.orders.delete(Seen.of(lineup_of(writer, "NHK").order)))
    expect awaited_codes(bo).is_empty() and listed_codes(bo).size == 10
  })
}

test "an air date isn't saved over another writer's, nor for the story's order or a missing episode" {
  play(() => {
    NextSeason { writer, finale, .. } = NextSeason()
    japan = lineup_of(writer, "Japan").order.id
    change = Edit.of(AirDate.with_premiere, AirDate.not_scheduled)
    expect writer.send(Server.orders.set_air_date("", finale, [], change)) fails e
      and e.kind is :not_found
    expect writer.send(Server.orders.set_air_date(japan, finale, ["gone"], change)) fails e
      and e.kind is :not_found
    set_air_date(writer, "Japan", finale, :at(Clock.now()))
    expect writer.send(Server.orders.set_air_date(japan, finale, [], change)) fails e
      and e.code == "changed_elsewhere"
  })
}
