// What a writer does in a scene. Accounts come from account.tests and people.tests.
import calls { Edit, ExportCall }
import test_tabs { BrowserTab, css }
import server/scenarios { TestClient }
import /share/schedule { Premiere }
import /share/story {
  CharacterDetails, Episode, EpisodeDetails, EpisodeNumber, Fact, FactDetails, Season, Title,
}
import ../cast
import ../episodes
import ../facts
import ../premieres
import ../sample_show { Part }
import ./shows { Show }

pub fn add_episode(
  writer: TestClient,
  number: Int,
  title: Str,
  season: Int = 1,
  premiere: Premiere = :already_out,
) -> Text {
  writer.send(
    Server.episodes.add(
      EpisodeDetails { season, number, title },
      premiere: premiere,
      is_confirmed: true,
    )
  )
}

// The call that changes these details of an episode, from a page that shows it as `was`.
pub fn episode_edit(
  was: Episode,
  season: Season? = none,
  number: EpisodeNumber? = none,
  title: Title? = none,
) -> ExportCall<EpisodeDetails> {
  Server.episodes.update(was.id, Edit.of(was.details(), EpisodeDetails {
    season: season else was.season,
    number: number else was.number,
    title: title else was.title,
  }))
}

pub fn set_premiere(writer: TestClient, id: Text, premiere: Premiere) {
  was = writer.send(Server.premieres.of(id)).premiere
  _ = writer.send(Server.premieres.set(id, Edit.of(was, premiere), is_confirmed: true))
}

pub fn add_character(writer: TestClient, name: Str) -> Text {
  writer.send(Server.cast.add(CharacterDetails { name }))
}

pub fn add_fact(
  writer: TestClient,
  episode_id: Str,
  character_id: Str,
  text: Str,
  really_id: Text? = none,
  disproves: List<Text> = [],
) -> Text {
  writer.send(Server.facts.add(FactDetails {
    episode_id,
    character_id,
    text,
    really_id,
    disproves,
  }))
}

pub fn rewrite(writer: TestClient, fact: Fact, details: FactDetails) {
  _ = writer.send(Server.facts.update(fact.id, Edit.of(fact.details(), details)))
}

// ## On the page

// Opens the form for a new fact.
pub fn start_fact(show: Show, part: Part, name: Str, text: Str) -> BrowserTab {
  tab = show.writer.open_tab("/writers/episodes/{show.episode(part)}")
  tab.click("New fact")
  tab.type("About", name)
  tab.type("What we learn", text)
  tab
}

pub fn ticks(tab: BrowserTab) -> List<Text> { tab.texts(css(".beliefs label:has(:checked)")) }

// Says no to a question that's asked over a form, which has a Cancel of its own.
pub fn decline(tab: BrowserTab) { tab.click(css("[role=alertdialog] button", text: "Cancel")) }
