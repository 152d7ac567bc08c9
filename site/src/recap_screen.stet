// What one episode told a viewer.
import /src/guide
import ./knowledge { KnowledgeColumns }
import ./layout { Shell }

view RecapScreen(id: Text) at "/episodes/{id}" in Shell {
  live recap = await Server.guide.recap(id)

  <title>{@recap.episode.title}</title>
  <hgroup>
    <h1>{@recap.episode.title}</h1>
    <p>"Season {@recap.episode.season}, episode {@recap.episode.number}"</p>
  </hgroup>
  <KnowledgeColumns known={@recap.known}/>
}
