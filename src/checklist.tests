import calls { Seen }
import test_tabs { css }
import server/scenarios { TestClient, wait }
import ./account { joined, signed_in }
import ./episodes
import ./helpers/shows { loaded_show }
import ./helpers/viewing { watch }
import ./helpers/writing { add_episode }
import ./main { play }
import ./orders
import ./premieres
import ./sample_show { Part }

with scenarios

fn seen_codes(viewer: TestClient) -> List<Text> {
  viewer.send(Server.checklist.mine()).items.filter(it => it.is_seen).map(it => it.episode.code())
}

test "a viewer checks episodes off and on, and nobody else's list changes" with test_tabs {
  play(() => {
    (show, ann) = (loaded_show(), joined("ann"))
    tab = ann.open_tab("/episodes")
    for box in ["S1 E1 The Lighthouse Blinks", "S2 E4 Lights Out", "S1 E5 Fog on Toast"] {
      tab.click(box)
    }

    tab.click("S2 E4 Lights Out")
    expect tab.is_visible("2 of 10 episodes seen")
    expect tab.count(css(`progress[value="2"][max="10"]`)) == 1
    expect tab.has_text(css(".checklist li:nth-child(2)"), "Up next")
    expect seen_codes(ann) == ["S1 E1", "S1 E5"]
    expect seen_codes(joined("bo")).is_empty() and seen_codes(show.writer).is_empty()
  })
}

test "a show's only episode is listed once it's out, even with no facts" with test_tabs {
  play(() => {
    (writer, ann) = (signed_in("admin"), joined("ann"))
    id = add_episode(writer, 1, "Pilot", premiere: :unset)
    tab = ann.open_tab("/episodes")
    expect tab.is_visible("The writers haven't added any episodes yet.")
    expect not tab.is_visible("You're caught up!")

    writer.send(Server.premieres.release_now(Seen.of(writer.send(Server.episodes.one(id)))))
    tab.reload()
    tab.click("S1 E1 Pilot")
    expect tab.is_visible("1 of 1 episode seen") and tab.is_visible("You're caught up!")
    tab.click("What Pilot revealed")
    expect tab.is_visible("Nothing for certain, so far.")
    tab.click("My guide")
    expect tab.is_visible("You haven't met anyone yet")
  })
}

test "catching up can be undone, which keeps what was checked off before" with test_tabs {
  play(() => {
    (show, ann) = (loaded_show(), joined("ann"))
    watch(ann, show, [:parcel])
    tab = ann.open_tab("/episodes")
    tab.click("Seen all up to The Great Kite Race")
    expect seen_codes(ann) == ["S1 E1", "S1 E2", "S1 E3", "S1 E4"]
    expect tab.is_visible("Checked off 3 episodes")
    tab.click("Undo")
    expect seen_codes(ann) == ["S1 E2"]
  })
}

test "undoing a catch-up keeps a check that was still being saved" with test_tabs {
  play(() => {
    (_, ann) = (loaded_show(), joined("ann"))
    tab = ann.open_tab("/episodes")
    tab.set_network(:late_request(1s))
    tab.click("S1 E2 Special Delivery")
    tab.click("Seen all up to The Great Kite Race")
    wait(3s)
    tab.click("Undo")
    expect seen_codes(ann) == ["S1 E2"]
  })
}

// The page hasn't heard of a change that it's still sending, or that another device has just made.
type Change = none_at_all | still_sending | on_another_device
data Box { was_seen: Bool, change: Change }

test "catching up checks off all so far, and Undo puts back what was there, however stale the page" (
  boxes: [Box; 3],
) with test_tabs {
  set_time_limit(2m)
  play(() => {
    (show, ann) = (loaded_show(), joined("ann"))
    parts: List<Part> = [:parcel, :soup, :kites]
    for i, box in boxes {
      ann.send(Server.checklist.set_seen(show.episode(parts[i]), box.was_seen))
    }

    tab = ann.open_tab("/episodes")
    tab.set_network(:late_request(1s))
    tab.click("S2 E4 Lights Out")
    var before = List<Text>()
    for i, box in boxes {
      code: Text = "S1 E{parts[i].number}"
      match box.change {
        :none_at_all => {}
        :still_sending => tab.click("{code} {parts[i].title}")
        :on_another_device =>
          ann.send(Server.checklist.set_seen(show.episode(parts[i]), not box.was_seen))
      }

      if box.was_seen == (box.change is :none_at_all) { before.push(code) }
    }

    tab.click("Seen all up to Fog on Toast")
    wait(3s)
    expect seen_codes(ann) == ["S1 E1", "S1 E2", "S1 E3", "S1 E4", "S1 E5", "S2 E4"]
    tab.click("Undo")
    expect seen_codes(ann) == before + ["S2 E4"]
  })
}

test "catching up leaves out an episode that was added after the list was shown" with test_tabs {
  play(() => {
    (show, ann) = (loaded_show(), joined("ann"))
    tab = ann.open_tab("/episodes")
    tab.set_network(:late_request(2s))
    tab.click("Seen all up to The Bottom of the Bay")
    _ = add_episode(show.writer, 7, "The Lost Episode")
    wait(10s)
    expect seen_codes(ann).size == 7 and not seen_codes(ann).has("S1 E7")
  })
}

test "catching up past a deleted episode checks off nothing, and a new order unchecks nothing" {
  play(() => {
    (show, ann) = (loaded_show(), joined("ann"))
    watch(ann, show, [:parcel])
    gone = show.writer.send(Server.episodes.one(add_episode(show.writer, 7, "The Lost Episode")))
    show.writer.send(Server.episodes.delete(Seen.of(gone)))
    expect ann.send(Server.checklist.set_all_seen([show.episode(:blink), gone.id], true)) fails e
      and e.kind is :not_found

    ann.send(Server.checklist.choose_order(show.writer.send(Server.orders.list())[0].order.id))
    expect seen_codes(ann) == ["S1 E2"]
  })
}

test "a check shows at once, and goes back if it can't be saved" with test_tabs {
  play(() => {
    (_, tab) = (loaded_show(), joined("ann").open_tab("/episodes"))
    tab.set_network(:offline)
    tab.click("S1 E5 Fog on Toast")
    expect tab.is_checked("S1 E5 Fog on Toast")
    wait(1m)
    expect not tab.is_checked("S1 E5 Fog on Toast")
    expect tab.has_text(css("body"), "The server can't be reached")
  })
}

test "a viewer catches up in their own country's order, and keeps that if it's deleted"
    with test_tabs {
  play(() => {
    (show, ann) = (loaded_show(), joined("ann"))
    tab = ann.open_tab("/episodes")
    tab.type("Where you watch", "Finland")
    tab.click("Seen all up to The Bottom of the Bay")
    expect seen_codes(ann) == ["S1 E3", "S1 E5", "S2 E1"]
    expect tab.texts(css("li:has(.badge) strong")) == ["The Barnacle Ball"]

    finland = copy show.writer.send(Server.orders.list())[1].order
    show.writer.send(Server.orders.delete(Seen.of(finland)))
    tab.reload()
    expect tab.value("Where you watch") == "" and tab.is_visible("3 of 10 episodes seen")
    expect tab.texts(css("li:has(.badge) strong")) == ["The Lighthouse Blinks"]
    expect ann.send(Server.checklist.choose_order(finland.id)) fails e and e.kind is :not_found
  })
}
