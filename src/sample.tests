import test_tabs { css }
import server/scenarios
import ./account { signed_in }
import ./main { play }

with scenarios

test "a writer loads the sample into an empty show, and only once" with test_tabs {
  play(() => {
    writer = signed_in("admin")
    tab = writer.open_tab("/writers/episodes")
    tab.click("Load a sample show")
    expect tab.count(css("td a")) == 10 and not tab.is_visible("Load a sample show")
    expect writer.send(Server.sample.load()) fails e and e.message.contains("no episodes")
  })
}
