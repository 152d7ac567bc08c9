import test_tabs { css }
import server/scenarios { wait }
import ./account { joined }
import ./helpers/shows { loaded_show }
import ./main { play }

with scenarios

test "a writer sees what Japan knows after two episodes, and a viewer can't" with test_tabs {
  play(() => {
    tab = loaded_show().writer.open_tab("/writers/preview")
    expect tab.texts(css(".cards h2"))
      == ["Captain Comet", "Mayor Marzipan", "Pip Thistle", "Rusty"]
    tab.type("Airing order", "Japan")
    tab.type("Episodes watched", "2")
    wait(1s)
    expect tab.is_visible("After 2 episodes, ending with “A Very Long Ladder”")
    expect tab.texts(css(".cards h2")) == ["Mayor Marzipan", "Pip Thistle", "Rusty"]
    tab.click("Open Pip Thistle")
    expect tab.texts(css(".crossed-out s")) == ["Is terrified of heights."]
    expect joined("ann").send(Server.preview.after("", 10)) fails e and e.kind is :forbidden
  })
}
