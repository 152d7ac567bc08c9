import test_tabs { css }
import server/scenarios { TestClient }
import ./account { signed_in }
import ./main { play }

with scenarios

// The sample, once it's loaded, for other scenes to find its rows by.
pub data Show { writer: TestClient, episode_ids: List<Text>, character_ids: Map<Text, Text> }

pub fn loaded_show() -> Show {
  writer = signed_in("admin")
  writer.send(Server.sample.load())
  episode_ids = writer.send(Server.episodes.list()).map(it => it.id)
  character_ids = Map.of(writer.send(Server.cast.list()), it => (Text(it.name), it.id))
  Show { writer, episode_ids, character_ids }
}

pub fn Show.episode(self, part: Part) -> Text { @episode_ids[Int(part)] }

pub fn Show.character(self, who: Who) -> Text { @character_ids.get(who.full_name) else never }

test "a writer loads the sample into an empty show, and only once" with test_tabs {
  play(() => {
    writer = signed_in("admin")
    tab = writer.open_tab("/writers/episodes")
    tab.click("Load a sample show")
    expect tab.count(css("td a")) == 10 and not tab.is_visible("Load a sample show")
    expect writer.send(Server.sample.load()) fails e and e.message.contains("no episodes")
  })
}
