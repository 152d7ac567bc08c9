// One entry of a viewer's guide. Any of its characters' ids opens it.
import /src/entries { Entry }
import /src/guide
import ./character_cards { Aliases, Portraits }
import ./knowledge { KnowledgeColumns }
import ./layout { Shell }

view EntryScreen(id: Text) at "/characters/{id}" in Shell {
  live entry = await Server.guide.entry(id)

  <title>{@entry.lead.name}</title>
  <EntryBanner entry={@entry}/>
  <KnowledgeColumns known={@entry.known}/>
}

pub view EntryBanner(entry: Entry) {
  <div class="banner">
    <Portraits lead={entry.lead} aliases={entry.aliases}/>
    <div>
      <h1>{entry.lead.name}</h1>
      <Aliases aliases={entry.aliases}/>
    </div>
  </div>
}
