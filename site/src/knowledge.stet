// What a viewer knows, and what they know isn't so.
import icons { Icon }
import /share/story { Episode }
import /src/entries { CrossedOut, Knowledge, Line }
import ./portrait { Portrait }

// A writer's preview has no links, since they'd lead to that writer's own guide.
pub view KnowledgeColumns(known: Knowledge, has_links: Bool = true) {
  <div class="knowledge">
    <section class="facts">
      <h2><Icon name={icons.lightbulb}/>"What you know"</h2>
      if known.facts.is_empty() { <p class="muted">"Nothing for certain, so far."</p> }
      <ul>
        for line in known.facts { <FactItem line={line} has_links={has_links}/> }
      </ul>
    </section>
    if not known.crossed_out.is_empty() {
      <section class="crossed-out">
        <h2><Icon name={icons.eraser}/>"Not true after all"</h2>
        <ul>
          for it in known.crossed_out key it.belief.id {
            <CrossedOutItem crossed_out={it} has_links={has_links}/>
          }
        </ul>
      </section>
    }
  </div>
}

view FactItem(line: Line, has_links: Bool) {
  <li class.unmasking={line.really is not none}>
    <Portrait look={line.about.look}/>
    <div>
      <h3>
        <a href={if has_links { "/characters/{line.about.id}" }}>
          {heading(line)}
        </a>
      </h3>
      <p>{line.text}</p>
      <Sources line={line} has_links={has_links}/>
    </div>
  </li>
}

view CrossedOutItem(crossed_out: CrossedOut, has_links: Bool) {
  live belief = crossed_out.belief

  <li>
    <Portrait look={@belief.about.look}/>
    <div>
      <h3>
        if @belief.really is none { {heading(@belief)} } else { <s>{heading(@belief)}</s> }
      </h3>
      <p><s>{@belief.text}</s></p>
      <Sources line={@belief} has_links={has_links} lead_in="It seemed so in "/>
      for episode in crossed_out.disproved_in {
        <Source is_link={has_links} episode={episode} lead_in="Disproved in "/>
      }
    </div>
  </li>
}

fn heading(line: Line) -> Text {
  if line.really is some(other) {
    "{line.about.name} is really {other.name}!"
  } else {
    line.about.name
  }
}

const episodes_at_first = 3

view Sources(line: Line, has_links: Bool, lead_in: Str = "") {
  live episodes = [line.episode] + line.also_in
  live shown_count = min(@episodes.size, episodes_at_first)
  live rest = @episodes[@shown_count..]
  var is_open = false

  for i, episode in @episodes[..@shown_count] {
    <Source is_link={has_links} episode={episode} lead_in={if i == 0 { lead_in } else { "" }}/>
  }
  if not @rest.is_empty() {
    // This takes the focus when the button goes.
    <div class="more-sources" tabindex="-1">
      if @is_open {
        for episode in @rest { <Source is_link={has_links} episode={episode}/> }
      } else {
        <button class="link" on.click={@is_open = true}>"and {@rest.size} more"</button>
      }
    </div>
  }
}

view Source(episode: Episode, is_link: Bool, lead_in: Str = "") {
  <a class="source" href={if is_link { "/episodes/{episode.id}" }}>
    "{lead_in}{episode.code()} · {episode.title}"
  </a>
}
