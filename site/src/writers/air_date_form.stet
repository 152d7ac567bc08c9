// The dialog that says when an episode airs in one order.
import editing { Draft }
import /share/schedule { Airing, Stage }
import /share/story { Order }
import /src/orders
import ./room { FormButtons, FormDialog, dialog_form }
import ./times { TimeField }

pub view AirDateDialog(order: Order, airing: Airing, stage: Stage, below: List<Airing>, on.close) {
  var draft = Draft.of(airing.air_date)
  var is_for_all_below = false
  live episode = airing.episode
  live also_ids = if @is_for_all_below { below.map(it => it.episode.id) } else { [] }

  <FormDialog aria-label="Air date" on.close={on.close()}>
    <form
      id={dialog_form}
      edits={edit @draft}
      key={@episode.id}
      on.submit={
        await Server.orders.set_air_date(order.id, @episode.id, @also_ids, form)
        on.close()
      }
    >
      <h2>"{@episode.code()} · {@episode.title}"</h2>
      <fieldset>
        <legend>"When does it air in {order.name}?"</legend>
        <label>
          <input type="radio" value="with_premiere" checked={edit @draft}/>"With its premiere"
        </label>
        <label><input type="radio" value="at" checked={edit @draft}/>"At a date and time"</label>
        <label>
          <input type="radio" value="not_scheduled" checked={edit @draft}/>"Not scheduled"
        </label>
      </fieldset>
      if @draft.at.is_on() {
        <TimeField label="Airs at" value={edit @draft.at} required/>
      }
      if not below.is_empty() {
        <label>
          <input type="checkbox" checked={edit @is_for_all_below}/>
          "And all below it ({below.size.with_noun("episode", "episodes")})"
        </label>
      }
      match stage {
        :draft => <small class="muted">
          "This is a draft, so it stays hidden until its premiere, whatever its air date."
        </small>
        :withdrawn => <small class="muted">
          "This is withdrawn, so until its premiere only those who kept it see it, whatever its air date."
        </small>
        :out => {}
      }
      <FormButtons submit="Save" on.cancel={on.close()}/>
    </form>
  </FormDialog>
}
