// The frame of the writers' room.
import form_state
import icons { Icon }
import widgets/dialog { Dialog }
import /src/account
import ../layout { Shell, section }

pub view WritersRoom(children: view()) in Shell {
  live me = await Server.account.me()

  if @me.is_writer { <RoomBar/> }
  children()
}

view RoomBar() {
  <div class="room-bar">
    <nav aria-label="Writers' room">
      <RoomLink to="episodes" label="Episodes"/>
      <RoomLink to="cast" label="Cast"/>
      <RoomLink to="orders" label="Airing orders"/>
      <RoomLink to="preview" label="Preview"/>
    </nav>
    <span class="badge warning wide-only"><Icon name={icons.triangle_alert}/>"Spoilers ahead"</span>
  </div>
}

view RoomLink(to: Str, label: Str) {
  <a href="/writers/{to}" aria-current={if section(1) == to { "page" }}>
    {label}
  </a>
}

// The id of the form in a FormDialog. Only one is ever open.
pub const dialog_form: Literal = "dialog-form"

// Escape or a click outside may be a slip, so those ask before they throw away a change.
pub view FormDialog(on.close, children: view(), ...Dialog) {
  <Dialog
    ...
    on.close={
      if not form_state.is_dirty(dialog_form)
          or await dialog.confirm(
            "Discard your changes?",
            accept: "Discard",
            decline: "Keep editing",
            is_destructive: true,
          ) {
        await on.close()
      }
    }
  >
    children()
  </Dialog>
}

pub view FormButtons(submit: Str, on.cancel) {
  <footer>
    <button type="button" on.click={on.cancel()}>"Cancel"</button>
    <button class="primary">{submit}</button>
  </footer>
}
