import test_tabs { css }
import server/scenarios { wait }
import ./account { joined }
import ./helpers/shows { loaded_show }
import ./helpers/writing { add_episode, set_premiere }
import ./main { play }
import ./sample_show { Part }

with scenarios

test "a writer sees what Japan knows after two episodes, and a viewer can't" with test_tabs {
  play(() => {
    tab = loaded_show().writer.open_tab("/writers/preview")
    expect tab.texts(css(".cards h2"))
      == ["Captain Comet", "Mayor Marzipan", "Pip Thistle", "Rusty"]
    tab.type("Airing order", "Japan")
    tab.type("Episodes watched", "2")
    wait(1s)
    expect tab.is_visible("After 2 episodes, ending with “A Very Long Ladder”")
    expect tab.texts(css(".cards h2")) == ["Mayor Marzipan", "Pip Thistle", "Rusty"]
    tab.click("Open Pip Thistle")
    expect tab.texts(css(".crossed-out s")) == ["Is terrified of heights."]
    expect joined("ann").send(Server.preview.after("", 10)) fails e and e.kind is :forbidden
  })
}

test "the preview names the drafts and the withdrawn episodes that it includes" with test_tabs {
  play(() => {
    show = loaded_show()
    for part in [Part.blink, :parcel] { set_premiere(show.writer, show.episode(part), :unset) }
    for number in 1..=2 {
      _ = add_episode(show.writer, number, "Moonrise", season: 3, premiere: :unset)
    }

    tab = show.writer.open_tab("/writers/preview?count=12")
    expect tab.texts(css(".alert")) == [
      "This includes 2 drafts: S3 E1, S3 E2",
      "This includes 2 withdrawn episodes: S1 E1, S1 E2",
    ]
    tab.type("Episodes watched", "0")
    wait(1s)
    expect tab.count(css(".alert")) == 0 and tab.is_visible("This viewer hasn't met anyone yet.")
  })
}
