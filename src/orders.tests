import test_tabs { css }
import server/scenarios
import ./account { signed_in }
import ./episodes
import ./helpers/writing { add_episode }
import ./main { play }
import ./sample

with scenarios

test "a writer adds an order, rearranges it, renames it and deletes it" with test_tabs {
  play(() => {
    writer = signed_in("admin")
    _ = (add_episode(writer, 1, "A"), add_episode(writer, 3, "C"), add_episode(writer, 4, "D"))
    tab = writer.open_tab("/writers/orders")
    tab.type("Country or channel", "Peru")
    tab.click("Add order")
    tab.press_in(css(".lineups li:first-child button:not(.ghost)"), "space")
    for key in ["arrowdown", "space"] { tab.press(key) }

    _ = add_episode(writer, 2, "B")
    tab.reload()
    expect tab.texts(css(".lineups .episode-code")) == ["S1 E3", "S1 E1", "S1 E4", "S1 E2"]

    tab.click("Rename Peru")
    tab.type("Name", "Chile")
    tab.click("Save")
    tab.click("Delete Chile")
    tab.click("Delete")
    expect writer.send(Server.orders.list()).is_empty()
  })
}

test "a deleted episode leaves every order, and nothing can be moved next to it" {
  play(() => {
    writer = signed_in("admin")
    (first, second) = (add_episode(writer, 1, "A"), add_episode(writer, 2, "B"))
    writer.send(Server.orders.add("Peru"))
    peru = copy writer.send(Server.orders.list())[0].order.id
    writer.send(Server.orders.move(peru, first, none))
    writer.send(Server.episodes.delete(Seen.of(writer.send(Server.episodes.one(second)))))
    expect writer.send(Server.orders.move(peru, first, second)) fails e
      and e.message.contains("have changed")
    expect writer.send(Server.orders.list())[0].airings.map(it => it.episode.id) == [first]
  })
}

test "an order can't be given another's name, and the name's field says so" with test_tabs {
  play(() => {
    writer = signed_in("admin")
    for name in ["Japan", "Brazil"] { writer.send(Server.orders.add(name)) }
    taken = "Another airing order already has that name."
    tab = writer.open_tab("/writers/orders")
    tab.type("Country or channel", " japan ")
    tab.click("Add order")
    expect tab.has_text(css("header form"), taken)
    expect tab.attribute("Country or channel", "aria-invalid") == "true"

    tab.click("Rename Brazil")
    tab.type("Name", "JAPAN")
    tab.click("Save")
    expect tab.has_text(css(".lineups form"), taken)
    expect tab.attribute("Name", "aria-invalid") == "true"
    tab.click("Cancel")

    tab.click("Rename Japan")
    tab.type("Name", "JAPAN")
    tab.click("Save")
    expect tab.texts(css(".lineups h2")) == ["Brazil", "JAPAN"]
  })
}

test "the sample leaves out an order whose name a writer has already used" {
  play(() => {
    writer = signed_in("admin")
    writer.send(Server.orders.add("japan"))
    writer.send(Server.sample.load())
    expect writer.send(Server.orders.list()).map(it => Text(it.order.name))
      == ["Brazil", "Finland", "japan"]
  })
}
