import test_tabs { css }
import server/scenarios
import ./account { joined, signed_in }
import ./helpers/writing { add_episode, episode_edit }
import ./main { play }

with scenarios

test "only writers add episodes, and no two share a number" {
  play(() => {
    writer = signed_in("admin")
    _ = add_episode(writer, 1, "Pilot")
    _ = add_episode(writer, 1, "Back Again", season: 2)
    expect add_episode(writer, 1, "Copy") fails e
      and e.message == "“Pilot” already has that number."
    expect add_episode(joined("ann"), 2, "Mine") fails e and e.kind is :forbidden
    expect writer.send(Server.episodes.list()).size == 2
  })
}

test "a writer adds an episode under the next number, retitles it and deletes it" with test_tabs {
  play(() => {
    writer = signed_in("admin")
    _ = (add_episode(writer, 10, "Tenth"), add_episode(writer, 2, "Second"))
    tab = writer.open_tab("/writers/episodes")
    tab.click("New episode")
    tab.type("Title", "Fog")
    tab.click("Add episode")
    expect tab.texts(css("h1")) == ["Fog"]

    tab.click("Edit episode")
    tab.type("Title", "Mist")
    tab.click("Save")
    tab.click("Episodes")
    expect tab.texts(css("td .episode-code")) == ["S1 E2", "S1 E10", "S1 E11"]
    expect tab.texts(css("td a")) == ["Second", "Tenth", "Mist"]

    tab.click("Mist")
    tab.click("Delete episode")
    tab.click("Delete")
    expect tab.texts(css("td a")) == ["Second", "Tenth"]
  })
}

test "an episode that has changed can't be edited or deleted from a page that's behind" {
  play(() => {
    writer = signed_in("admin")
    id = add_episode(writer, 1, "Pilot")
    stale = Episode { id, season: 1, number: 1, title: "Pilot" }
    _ = writer.send(episode_edit(stale, number: 2))
    expect writer.send(episode_edit(stale, title: "Fog")) fails e and e.code == "changed_elsewhere"
    expect writer.send(Server.episodes.delete(Seen.of(stale))) fails e
      and e.code == "changed_elsewhere"
  })
}
