import test_tabs { css, open_tab }
import server/scenarios
import ./account { sign_in_by_form, signed_in }
import ./main { play }

with scenarios

test "a writer loads the sample into an empty show, and only once" with test_tabs {
  play(() => {
    writer = signed_in("admin")
    tab = writer.open_tab("/writers/episodes")
    tab.click("Load a sample show")
    expect tab.count(css("td a")) == 10 and not tab.is_visible("Load a sample show")
    expect writer.send(Server.sample.load()) fails e and e.message.contains("no episodes")
  })
}

test "README.md's example goes as it says" with test_tabs {
  play(() => {
    tab = open_tab("/")
    sign_in_by_form(tab, "admin", "a-password")
    for label in ["Writers' room", "Load a sample show", "My episodes"] { tab.click(label) }
    tab.click("S1 E1 The Lighthouse Blinks")
    tab.click("My guide")
    expect tab.texts(css(".cards h2"))
      == ["Captain Comet", "Mayor Marzipan", "Pip Thistle", "Rusty"]
    tab.click(css(".cards h2", text: "Pip Thistle"))
    expect tab.texts(css(".facts p")).has("Is terrified of heights.")

    for label in ["My episodes", "S2 E2 A Very Long Ladder", "My guide"] { tab.click(label) }
    expect tab.texts(css(".cards h2")) == ["Mayor Marzipan", "Pip Thistle", "Rusty"]
    tab.click(css(".cards h2", text: "Pip Thistle"))
    expect tab.is_visible("Also known as Captain Comet") and tab.is_visible("Not true after all")
    expect tab.texts(css(".crossed-out s")) == ["Is terrified of heights."]
  })
}
