// Where writers arrange the episodes as each country airs them.
import calls
import editing { Draft }
import icons { Icon }
import extra/sortable { Sortable }
import widgets/dialog
import /share/story { Order }
import /src/orders { Lineup, Slot }
import ./room { FormButtons, WritersRoom }
import ./times { DraftBadge }

view OrdersScreen() at "/writers/orders" in WritersRoom {
  live lineups = await Server.orders.list()

  <title>"Airing orders"</title>
  <header>
    <hgroup>
      <h1>"Airing orders"</h1>
      <p>"Drag the episodes into the order that each place shows them."</p>
    </hgroup>
    <form
      class="row"
      on.submit={
        await Server.orders.add(form)
        form.reset()
      }
    >
      <div>
        <input
          name="name"
          aria-label="Country or channel"
          placeholder="Country or channel"
          required
        />
      </div>
      <button class="primary">"Add order"</button>
    </form>
  </header>
  if @lineups.is_empty() {
    <p class="empty">"Until you add one, every checklist is in the story's order."</p>
  }
  <div class="lineups">
    for lineup in @lineups key lineup.order.id { <LineupCard lineup={lineup}/> }
  </div>
}

view LineupCard(lineup: Lineup) {
  live id = lineup.order.id
  live moves = Server.orders.move.pending.filter(call => call.args.id == @id)
  live shown = with_moves(lineup.slots, @moves.map(it => (it.args.episode_id, it.args.before_id)))

  <div class="card stack">
    <OrderHeading order={lineup.order}/>
    <Sortable
      items={@shown}
      id={slot => slot.episode.id}
      name={slot => slot.episode.title}
      label={lineup.order.name}
      on.move={Server.orders.move(@id, value.id, value.before)}
    >
      view row(slot) {
        <span>
          <span class="episode-code">{slot.episode.code()}</span>" {slot.episode.title}"
          if slot.is_draft { " " <DraftBadge/> }
        </span>
      }
    </Sortable>
  </div>
}

// A row stays where it was dropped while its move is being saved.
fn with_moves(take slots: List<Slot>, moves: [(Text, Text?)]) -> List<Slot> {
  for (moved_id, before_id) in moves {
    moved = slots.remove(slots.find_where(it => it.episode.id == moved_id) else continue)
    slots.insert(slots.find_where(it => before_id == some(it.episode.id)) else slots.size, moved)
  }

  slots
}

view OrderHeading(order: Order) {
  live decision = calls.deciding_on(order)
  var is_renaming = false

  if @is_renaming {
    <RenameForm order={order} on.close={@is_renaming = false}/>
    return
  }
  <div class="row">
    <h2>{order.name}</h2>
    <button class="ghost icon end" aria-label="Rename {order.name}" on.click={@is_renaming = true}>
      <Icon name={icons.pencil}/>
    </button>
    <button
      class="ghost icon"
      aria-label="Delete {order.name}"
      on.click={
        detail = "Its viewers keep their checks, and go back to the story's order."
        if await dialog.confirm(
          "Delete {order.name}?",
          detail: detail,
          accept: "Delete",
          is_destructive: true,
        ) {
          await Server.orders.delete(@decision.seen)
        }
      }
    >
      <Icon name={icons.trash}/>
    </button>
  </div>
}

view RenameForm(order: Order, on.close) {
  var draft = Draft.of(order.details())

  <form
    edits={edit @draft}
    key={order.id}
    on.submit={
      await Server.orders.rename(order.id, form)
      on.close()
    }
  >
    <div><input aria-label="Name" value={edit @draft.name} required autofocus/></div>
    <FormButtons submit="Save" on.cancel={on.close()}/>
  </form>
}
