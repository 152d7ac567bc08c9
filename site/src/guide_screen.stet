// A viewer's own guide.
import /src/checklist
import /src/guide
import ./character_cards { CardFace }
import ./layout { Shell }
import ./welcome { Strangers }

view GuideScreen(edit search: Text = "") at "/" in Shell {
  live found = await Server.guide.search(@search)
  live list = await Server.checklist.mine()
  live seen = @list.items.count(it => it.is_seen)

  <title>"My guide"</title>
  <header>
    <hgroup>
      <h1>"Your character guide"</h1>
      <p>
        "Made from the "
        <a href="/episodes">"{@seen.with_noun("episode", "episodes")} you've seen"</a>
        ", and nothing else."
      </p>
    </hgroup>
    <input
      class="search-box"
      type="search"
      aria-label="Search your guide"
      placeholder="Search names and facts"
      value={edit @search}
    />
  </header>
  if @found.is_empty() and not @search.is_blank() {
    <p class="empty" role="status">"Nothing in the episodes you've seen matches “{@search}”."</p>
  } else if @found.is_empty() {
    <div class="empty">
      <Strangers/>
      <h2>"You haven't met anyone yet"</h2>
      <p>"Characters appear here as you check off their episodes."</p>
      <a class="button primary" href="/episodes">"Check off episodes"</a>
    </div>
  }
  <ul class="cards">
    for card in @found key card.lead.id {
      <li>
        <a class="tile" href="/characters/{card.lead.id}">
          <CardFace card={card} search={@search}/>
        </a>
      </li>
    }
  </ul>
}
