// The writers' list of facts, for an episode or for a character.
import calls
import icons { Icon }
import widgets/dialog
import /share/story { Fact }
import /src/facts
import /src/threads { Thread }
import ../portrait { Portrait }
import ./fact_forms { EditFactDialog }

pub view FactList(listed: List<Thread>, shows_episodes: Bool = false) {
  <ul class="threads">
    for thread in listed key thread.fact.id {
      <FactRow thread={thread} shows_episode={shows_episodes}/>
    }
  </ul>
}

view FactRow(thread: Thread, shows_episode: Bool) {
  live fact = thread.fact
  live decision = calls.deciding_on(@fact)
  var is_editing = false

  <li class="card">
    <Portrait look={@fact.about.look}/>
    <div>
      <h3>
        <a href="/writers/cast/{@fact.about.id}">{@fact.about.name}</a>
        if @fact.really is some(other) {
          " "
          <span class="badge primary">"is really"</span>
          " "
          <a href="/writers/cast/{other.id}">{other.name}</a>
        }
      </h3>
      <p>{@fact.text}</p>
      if shows_episode {
        <a class="source" href="/writers/episodes/{@fact.episode.id}">
          "{@fact.episode.code()} · {@fact.episode.title}"
        </a>
      }
      <TieNotes thread={thread}/>
    </div>
    <button class="ghost icon" aria-label="Edit: {@fact.text}" on.click={@is_editing = true}>
      <Icon name={icons.pencil}/>
    </button>
    <button
      class="ghost icon"
      aria-label="Delete: {@fact.text}"
      on.click={
        if await dialog.confirm(
          "Delete this fact?",
          detail: @fact.text,
          accept: "Delete",
          is_destructive: true,
        ) {
          await Server.facts.delete(@decision.seen)
        }
      }
    >
      <Icon name={icons.trash}/>
    </button>
    if @is_editing {
      <EditFactDialog fact={@fact} on.close={@is_editing = false}/>
    }
  </li>
}

view TieNotes(thread: Thread) {
  for belief in thread.disproves {
    <small><Icon name={icons.eraser}/>"Disproves {quoted(belief)}"</small>
  }
  for correction in thread.disproved_by {
    <small class="danger">
      <Icon name={icons.circle_x}/>"Disproved in {correction.episode.code()}"
    </small>
  }
  for belief in thread.loose_ends {
    <small class="warning">
      <Icon name={icons.triangle_alert}/>
      "Viewers who skip ahead to this will still believe {quoted(belief)}"
    </small>
  }
}

fn quoted(belief: Fact) -> Text {
  face = belief.really else return "“{belief.text}” ({belief.episode.code()})"
  "“{belief.text}” ({belief.episode.code()}, {belief.about.name} unmasked as {face.name})"
}
