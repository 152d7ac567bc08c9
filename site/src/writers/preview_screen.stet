// Lets a writer step through an airing order, and watch a viewer's guide fill in.
import widgets/dialog { Dialog }
import /share/story { Episode }
import /src/episodes
import /src/preview
import ../character_cards { CardFace }
import ../entry_screen { EntryBanner }
import ../knowledge { KnowledgeColumns }
import ../order_picker { OrderPicker }
import ./room { WritersRoom }

view PreviewScreen(
  edit order: Text = "",
  edit count: Int = 1,
) at "/writers/preview" in WritersRoom {
  live shown = await Server.preview.after(@order, @count)
  live stages = await Server.episodes.stages()
  live drafts = @shown.watched.filter(it => @stages.get(it.id) is some(:draft))
  live withdrawn = @shown.watched.filter(it => @stages.get(it.id) is some(:withdrawn))
  var open_id = ""

  <title>"Preview"</title>
  <hgroup>
    <h1>"Through a viewer's eyes"</h1>
    <p>"Step through an airing order to see what its viewers know."</p>
  </hgroup>
  <div class="card preview-controls">
    <OrderPicker
      label="Airing order"
      orders={@shown.orders}
      chosen={@order}
      on.pick={@order = value}
    />
    <div>
      <p role="status">
        <strong>"After {@shown.watched.size.with_noun("episode", "episodes")}"</strong>
        if @shown.watched.last() is some(latest) { ", ending with “{latest.title}”" }
      </p>
      <input
        type="range"
        aria-label="Episodes watched"
        min="0"
        max={@shown.episode_count}
        value={edit @count}
      />
    </div>
  </div>
  <Included kind="draft" included={@drafts}/>
  <Included kind="withdrawn episode" included={@withdrawn}/>
  if @shown.cards.is_empty() { <p class="empty">"This viewer hasn't met anyone yet."</p> }
  <ul class="cards">
    for card in @shown.cards key card.lead.id {
      <li>
        <button
          class="plain tile"
          aria-label="Open {card.lead.name}"
          on.click={@open_id = card.lead.id}
        >
          <CardFace card={card}/>
        </button>
      </li>
    }
  </ul>
  if @shown.entries.first_where(it => it.lead.id == @open_id) is some(entry) {
    <Dialog class="preview-entry" aria-label={entry.lead.name} on.close={@open_id = ""}>
      <div class="row"><button class="ghost end" on.click={@open_id = ""}>"Close"</button></div>
      <EntryBanner entry={entry}/>
      <KnowledgeColumns known={entry.known} has_links={false}/>
    </Dialog>
  }
}

view Included(kind: Str, included: List<Episode>) {
  if included.is_empty() { return }

  <div class="alert warning" role="status">
    if included.size == 1 {
      "This includes a {kind}: "
    } else {
      "This includes {included.size} {kind}s: "
    }
    {included.map(it => it.code()).join(", ")}
  </div>
}
