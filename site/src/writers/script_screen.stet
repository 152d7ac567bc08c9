// One episode, and all that it reveals.
import calls
import icons { Icon }
import router
import widgets/dialog
import /share/story { Episode }
import /src/episodes
import /src/facts
import /src/premieres
import ./episode_forms { EditEpisodeDialog }
import ./fact_forms { NewFactButton }
import ./fact_list { FactList }
import ./premiere_bar { PremiereBar }
import ./room { WritersRoom }

view ScriptScreen(id: Text) at "/writers/episodes/{id}" in WritersRoom {
  live episode = await Server.episodes.one(id)
  live status = await Server.premieres.of(id)
  live script = await Server.facts.in_episode(id)

  <EpisodeHeader episode={@episode}/>
  <PremiereBar episode={@episode} status={@status}/>
  <section>
    <header>
      <h2>"What it reveals"</h2>
      <NewFactButton episode_id={id}/>
    </header>
    if @script.is_empty() {
      <p class="empty">"This episode doesn't reveal anything yet."</p>
    }
    <FactList listed={@script}/>
  </section>
}

view EpisodeHeader(episode: Episode) {
  live decision = calls.deciding_on(episode)
  var is_editing = false

  <title>{episode.title}</title>
  <header>
    <hgroup>
      <h1>{episode.title}</h1>
      <p>"Season {episode.season}, episode {episode.number}"</p>
    </hgroup>
    <button class="ghost" on.click={@is_editing = true}>
      <Icon name={icons.pencil}/>"Edit episode"
    </button>
    <button
      class="ghost"
      on.click={
        if await dialog.confirm(
          "Delete “{episode.title}”?",
          accept: "Delete",
          is_destructive: true,
        ) {
          await Server.episodes.delete(@decision.seen)
          router.replace("/writers/episodes")
        }
      }
    >
      <Icon name={icons.trash}/>
      "Delete episode"
    </button>
  </header>
  if @is_editing {
    <EditEpisodeDialog episode={episode} on.close={@is_editing = false}/>
  }
}
