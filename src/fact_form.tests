// What the fact form ticks and promises. The answers are worked out by hand from the sample.
import test_tabs { css }
import server/scenarios
import ./account { joined }
import ./checklist { watch }
import ./copies { start_fact, ticks }
import ./guide
import ./main { play }
import ./sample { loaded_show }

with scenarios

const stole = "S1 E1 Stole the lighthouse's lantern."
const borrowed = "S1 E4 Borrowed the lantern to read by."
const as_juniper = "S1 E4 Captain Comet is really Juniper: “Hides the famous cape in a kite bag.”"

const as_pip = "S2 E2 Captain Comet is really Pip Thistle: “The helmet comes off at the very top of the lighthouse.”"

test "a tick that the form added goes with the one that caused it, and my own stays"
    with test_tabs {
  play(() => {
    tab = start_fact(loaded_show(), :fog, "Rusty", "Likes toast.")
    own: List<Text> = if each(false, true) { [stole] } else { [] }
    for it in own { tab.click(it) }
    tab.click(borrowed)
    expect ticks(tab) == [stole, borrowed]
    tab.click(borrowed)
    expect ticks(tab) == own
    tab.click("Add fact")
    expect tab.count(css(".threads li:last-child small")) == own.size
  })
}

test "a tick that the form added goes when a field no longer calls for it" with test_tabs {
  play(() => {
    (show, ann) = (loaded_show(), joined("ann"))
    tab = start_fact(show, :dark, "Captain Comet", "Flies a kite.")
    tab.click(as_pip)
    expect ticks(tab) == [as_juniper, as_pip]
    tab.type("Unmasked as", "Juniper")
    expect ticks(tab) == [as_pip]
    tab.click("Add fact")
    watch(ann, show, [:kites, :dark])
    entry = ann.send(Server.guide.entry(show.character(:juniper)))
    expect entry.known.facts.size == 3 and entry.known.crossed_out.is_empty()
  })
}
