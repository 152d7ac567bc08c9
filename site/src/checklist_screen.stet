// Where a viewer checks off episodes. It shows no facts, so one that's checked off by mistake
// spoils nothing.
import locale
import widgets/toasts
import /share/schedule { Airing }
import /share/story { Episode }
import /src/checklist { Item }
import ./layout { Shell }
import ./order_picker { OrderPicker }

view ChecklistScreen() at "/episodes" in Shell {
  live list = await Server.checklist.mine()
  live items = @list.items
  live next = @items.find_where(it => not it.is_seen)

  action catch_up(ids: List<Text>) {
    overlap if running

    new_ids = await Server.checklist.catch_up(ids)
    message = "Checked off {new_ids.size.with_noun("episode", "episodes")}"
    if await toasts.show_with_button(message, "Undo") {
      await Server.checklist.set_all_seen(new_ids, false)
    }
  }

  <title>"My episodes"</title>
  <header>
    <hgroup>
      <h1>"Which have you seen?"</h1>
      <p>"Check them off in any order. Your guide only knows what these have shown."</p>
    </hgroup>
    if not @list.orders.is_empty() {
      <OrderPicker
        label="Where you watch"
        orders={@list.orders}
        chosen={@list.order_id}
        on.pick={await Server.checklist.choose_order(value)}
      />
    }
  </header>
  if @items.is_empty() and @list.awaited.is_empty() {
    <p class="empty">"The writers haven't added any episodes yet."</p>
  } else {
    <Progress items={@items}/>
    if @next is none {
      <div class="alert success" role="status">"You're caught up!"</div>
    }
  }
  <ol class="checklist">
    for i, item in @items key item.episode.id {
      <li class.seen={item.is_seen}>
        <EpisodeBox episode={item.episode} is_saved_as_seen={item.is_seen}/>
        if item.is_seen {
          <a href="/episodes/{item.episode.id}" aria-label="What {item.episode.title} revealed">
            "What it revealed"
          </a>
        } else if @next == some(i) {
          <span class="badge primary">"Up next"</span>
        } else {
          <button
            class="small"
            aria-label="Seen all up to {item.episode.title}"
            on.click={catch_up(@items[..i + 1].map(it => it.episode.id))}
          >
            "Seen all up to here"
          </button>
        }
      </li>
    }
  </ol>
  if not @list.awaited.is_empty() {
    <section class="awaited">
      <hgroup>
        <h2>"Not on here yet"</h2>
        <p>
          "These haven't aired where you watch. Check one off if you've seen it somewhere else."
        </p>
      </hgroup>
      <ol class="checklist">
        for it in @list.awaited key it.episode.id { <AwaitedRow awaited={it}/> }
      </ol>
    </section>
  }
}

view AwaitedRow(awaited: Airing) {
  var shows_title = false
  live verb = if @shows_title { "Hide" } else { "Show" }

  <li>
    <EpisodeBox episode={awaited.episode} is_saved_as_seen={false} shows_title={@shows_title}/>
    <span class="air-date muted">
      if awaited.air_date is :at(moment) {
        "Airs {locale.date_time(moment)}"
      } else {
        "Not scheduled"
      }
    </span>
    <button
      class="small"
      aria-label="{@verb} title of {awaited.episode.code()}"
      on.click={@shows_title = not @shows_title}
    >
      "{@verb} title"
    </button>
  </li>
}

// The box shows what's being saved until the server replies, and goes back if that's refused.
view EpisodeBox(episode: Episode, is_saved_as_seen: Bool, shows_title: Bool = true) {
  live id = episode.id
  live is_seen = Server.checklist.set_seen.pending_for(@id)?.is_seen else is_saved_as_seen

  <label>
    <input type="checkbox" checked={@is_seen} on.change={Server.checklist.set_seen(@id, checked)}/>
    <span>
      <span class="episode-code">{episode.code()}</span>
      if shows_title { " " <strong>{episode.title}</strong> }
    </span>
  </label>
}

view Progress(items: List<Item>) {
  live seen = items.count(it => it.is_seen)

  <div class="progress-line">
    <progress aria-label="Episodes seen" value={@seen} max={items.size}></progress>
    <span>"{@seen} of {items.size.with_noun("episode", "episodes")} seen"</span>
  </div>
}
