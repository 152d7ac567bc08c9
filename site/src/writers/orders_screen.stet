// Where writers arrange the episodes as each country airs them.
import calls
import editing { Draft }
import icons { Icon }
import locale
import extra/sortable { Sortable }
import widgets/dialog
import /share/schedule { Airing, Stage }
import /share/story { Order }
import /src/episodes
import /src/orders { Lineup }
import ./air_date_form { AirDateDialog }
import ./room { FormButtons, WritersRoom }
import ./stage_badge { StageBadge }

view OrdersScreen() at "/writers/orders" in WritersRoom {
  live lineups = await Server.orders.list()
  live stages = await Server.episodes.stages()

  <title>"Airing orders"</title>
  <header>
    <hgroup>
      <h1>"Airing orders"</h1>
      <p>
        "Drag the episodes into the order that each place shows them, and say when they air there."
      </p>
    </hgroup>
    <form
      class="row"
      on.submit={
        await Server.orders.add(form)
        form.reset()
      }
    >
      <div>
        <input
          name="name"
          aria-label="Country or channel"
          placeholder="Country or channel"
          required
        />
      </div>
      <button class="primary">"Add order"</button>
    </form>
  </header>
  if @lineups.is_empty() {
    <p class="empty">"Until you add one, every checklist is in the story's order."</p>
  }
  <div class="lineups">
    for lineup in @lineups key lineup.order.id {
      <LineupCard lineup={lineup} stages={@stages}/>
    }
  </div>
}

view LineupCard(lineup: Lineup, stages: Map<Text, Stage>) {
  live id = lineup.order.id
  live moves = Server.orders.move.pending.filter(call => call.args.id == @id)
  live shown = with_moves(lineup.airings, @moves.map(it => (it.args.episode_id, it.args.before_id)))
  var dating_id = ""

  <div class="card stack">
    <OrderHeading order={lineup.order}/>
    <Sortable
      items={@shown}
      id={airing => airing.episode.id}
      name={airing => airing.episode.title}
      label={lineup.order.name}
      on.move={Server.orders.move(@id, value.id, value.before)}
    >
      view row(airing) {
        <AiringRow
          airing={airing}
          stage={stages.get(airing.episode.id) else :out}
          order={lineup.order}
          on.edit_date={@dating_id = airing.episode.id}
        />
      }
    </Sortable>
    if @shown.find_where(it => it.episode.id == @dating_id) is some(at) {
      <AirDateDialog
        order={lineup.order}
        airing={@shown[at]}
        stage={stages.get(@dating_id) else :out}
        below={@shown[at + 1..]}
        on.close={@dating_id = ""}
      />
    }
  </div>
}

view AiringRow(airing: Airing, stage: Stage, order: Order, on.edit_date) {
  <div class="airing">
    <div>
      <span class="episode-code">{airing.episode.code()}</span>" {airing.episode.title}"
      if stage is not :out { " " <StageBadge stage={stage}/> }
      match airing.air_date {
        :with_premiere => {}
        :at(moment) => <small class="muted">"Airs {locale.date_time(moment)}"</small>
        :not_scheduled => <small class="muted">"Not scheduled"</small>
      }
    </div>
    <button
      class="ghost icon small"
      aria-label="Air date of {airing.episode.code()} in {order.name}"
      title="Air date"
      on.click={on.edit_date()}
    >
      <Icon name={icons.calendar_clock}/>
    </button>
  </div>
}

// A row stays where it was dropped while its move is being saved.
fn with_moves(take airings: List<Airing>, moves: [(Text, Text?)]) -> List<Airing> {
  for (moved_id, before_id) in moves {
    moved = airings.remove(airings.find_where(it => it.episode.id == moved_id) else continue)
    airings.insert(
      airings.find_where(it => before_id == some(it.episode.id)) else airings.size,
      moved,
    )
  }

  airings
}

view OrderHeading(order: Order) {
  live decision = calls.deciding_on(order)
  var is_renaming = false

  if @is_renaming {
    <RenameForm order={order} on.close={@is_renaming = false}/>
    return
  }
  <div class="row">
    <h2>{order.name}</h2>
    <button class="ghost icon end" aria-label="Rename {order.name}" on.click={@is_renaming = true}>
      <Icon name={icons.pencil}/>
    </button>
    <button
      class="ghost icon"
      aria-label="Delete {order.name}"
      on.click={
        detail = "Its viewers keep their checks, and go back to the story's order."
        if await dialog.confirm(
          "Delete {order.name}?",
          detail: detail,
          accept: "Delete",
          is_destructive: true,
        ) {
          await Server.orders.delete(@decision.seen)
        }
      }
    >
      <Icon name={icons.trash}/>
    </button>
  </div>
}

view RenameForm(order: Order, on.close) {
  var draft = Draft.of(order.details())

  <form
    edits={edit @draft}
    key={order.id}
    on.submit={
      await Server.orders.rename(order.id, form)
      on.close()
    }
  >
    <div><input aria-label="Name" value={edit @draft.name} required autofocus/></div>
    <FormButtons submit="Save" on.cancel={on.close()}/>
  </form>
}
