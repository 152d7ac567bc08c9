// What a viewer does and sees in a scene.
import test_tabs { BrowserTab, css, open_blank_tab }
import server/scenarios { TestClient, wait }
import ../checklist
import ../guide
import ../sample_show { Part }
import ./shows { Show }

pub fn watch(viewer: TestClient, show: Show, parts: [Part]) {
  viewer.send(Server.checklist.set_all_seen(parts.map(it => show.episode(it)), true))
}

pub fn listed_codes(viewer: TestClient) -> List<Text> {
  viewer.send(Server.checklist.mine()).items.map(it => it.episode.code())
}

// Someone's aliases, and how many of their facts stand and are crossed out.
pub fn card_of(viewer: TestClient, name: Str) -> (List<Text>, Int, Int) {
  card = viewer.send(Server.guide.search("")).first_where(it => it.lead.name == name) else never
  (card.aliases.map(it => Text(it.name)), card.fact_count, card.crossed_out_count)
}

pub fn expect_hidden(viewer: TestClient, id: Text) {
  list = viewer.send(Server.checklist.mine())
  expect list.items.size + list.awaited.size == 10
  replies = replies_about(viewer, id)
  expect replies == replies_about(viewer, "made-up")
  expect replies.map(it => it.0) == [404, 404, 404, 403, 200]
}

fn replies_about(viewer: TestClient, id: Text) -> List<(Int, Text)> {
  replies = [
    viewer.post_call(Server.checklist.set_seen(id, true)),
    viewer.post_call(Server.checklist.set_all_seen([id], true)),
    viewer.post_call(Server.checklist.catch_up([id])),
    viewer.post_call(Server.guide.recap(id)),
    viewer.post_call(Server.checklist.set_seen(id, false)),
  ]
  replies.map(it => (Int(it.status()), Text(it.body)))
}

// ## On the page

pub fn open_tab_in(zone: Str, client: TestClient, address: Str) -> BrowserTab {
  client.open_tab(address, browser: "{zone}").close()
  tab = open_blank_tab(browser: "{zone}")
  tab.set_time_zone(zone)
  tab.visit(address)
  tab
}

pub fn names_found(tab: BrowserTab, typed: Str) -> List<Text> {
  tab.type("Search your guide", typed)
  wait(1s)
  tab.texts(css(".cards h2"))
}
