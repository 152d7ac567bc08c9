import test_tabs { css }
import server/scenarios
import ./account { signed_in }
import ./episodes { add_episode }
import ./main { play }

with scenarios

test "a writer adds an order, rearranges it, renames it and deletes it" with test_tabs {
  play(() => {
    writer = signed_in("admin")
    _ = (add_episode(writer, 1, "A"), add_episode(writer, 3, "C"), add_episode(writer, 4, "D"))
    tab = writer.open_tab("/writers/orders")
    tab.type("Country or channel", "Peru")
    tab.click("Add order")
    tab.press_in(css(".lineups li:first-child button"), "space")
    for key in ["arrowdown", "space"] { tab.press(key) }

    _ = add_episode(writer, 2, "B")
    tab.reload()
    expect tab.texts(css(".lineups .episode-code")) == ["S1 E3", "S1 E1", "S1 E4", "S1 E2"]

    tab.click("Rename Peru")
    tab.type("Name", "Chile")
    tab.click("Save")
    tab.click("Delete Chile")
    tab.click("Delete")
    expect writer.send(Server.orders.list()).is_empty()
  })
}

test "a deleted episode leaves every order, and nothing can be moved next to it" {
  play(() => {
    writer = signed_in("admin")
    (first, second) = (add_episode(writer, 1, "A"), add_episode(writer, 2, "B"))
    writer.send(Server.orders.add("Peru"))
    peru = copy writer.send(Server.orders.list())[0].order.id
    writer.send(Server.orders.move(peru, first, none))
    writer.send(Server.episodes.delete(Seen.of(writer.send(Server.episodes.one(second)))))
    expect writer.send(Server.orders.move(peru, first, second)) fails e
      and e.message.contains("have changed")
    expect writer.send(Server.orders.list())[0].episodes.map(it => it.id) == [first]
  })
}
