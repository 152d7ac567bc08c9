// An episode's premiere, on its own page.
import calls
import editing { Draft }
import icons { Icon }
import /share/schedule { Premiere }
import /share/story { Episode }
import /src/premieres { Status }
import ./asking
import ./room { FormButtons, FormDialog, dialog_form }
import ./stage_badge { StageBadge }
import ./times { TimeField, premiere_text }

pub view PremiereBar(episode: Episode, status: Status) {
  live decision = calls.deciding_on(episode)
  var is_editing = false

  <div class="card row premiere">
    <StageBadge stage={status.stage}/>
    <span>
      if status.premiere is :at(_) {
        if status.stage is :out { "Premiered " } else { "Premieres " }
      }
      {premiere_text(status.premiere)}
    </span>
    <button class="ghost end" on.click={@is_editing = true}>
      <Icon name={icons.calendar_clock}/>
      if status.premiere is :unset { "Set premiere" } else { "Change premiere" }
    </button>
    if status.stage is not :out {
      <button
        on.click={
          if await asking.agrees_to(:release) { await Server.premieres.release_now(@decision.seen) }
        }
      >
        "Release now"
      </button>
    }
  </div>
  if status.stage is :withdrawn {
    <div class="alert warning">
      "Viewers who checked this off before it was withdrawn may have kept it, and see whatever is saved in it."
    </div>
  }
  if @is_editing {
    <PremiereDialog id={episode.id} premiere={status.premiere} on.close={@is_editing = false}/>
  }
}

view PremiereDialog(id: Text, premiere: Premiere, on.close) {
  var draft = Draft.of(premiere)

  <FormDialog aria-label="This episode's premiere" on.close={on.close()}>
    <form
      id={dialog_form}
      edits={edit @draft}
      key={id}
      on.submit={
        await Server.premieres.set(id, form) catch refusal {
          if not await asking.overrules(refusal) { return }
          await Server.premieres.set(id, form, is_confirmed: true)
        }
        await on.close()
      }
    >
      <h2>"This episode's premiere"</h2>
      <fieldset>
        <legend>"When does it come out?"</legend>
        if premiere is :already_out or @draft.already_out.is_on() {
          <label>
            <input type="radio" value="already_out" checked={edit @draft}/>"Already out"
          </label>
        }
        <label>
          <input type="radio" value="unset" checked={edit @draft}/>"No premiere, so it's a draft"
        </label>
        <label><input type="radio" value="at" checked={edit @draft}/>"At a date and time"</label>
      </fieldset>
      if @draft.at.is_on() {
        <TimeField label="Premiere" value={edit @draft.at} required/>
      }
      <FormButtons submit="Save" on.cancel={on.close()}/>
    </form>
  </FormDialog>
}
