// How the writers' room shows and asks for times.
import locale
import /share/schedule { Premiere }

// A field for a date and time, which names the time zone that it's read in.
pub view TimeField(label: Str, ...input) {
  <div>
    <label>{label} <input type="datetime-local" .../></label>
    <small class="muted">
      "In your time zone, {locale.zone_name() else "as this device has it"}."
    </small>
  </div>
}

pub fn premiere_text(premiere: Premiere) -> Text {
  match premiere {
    :unset => "No premiere"
    :at(moment) => locale.date_time(moment)
    :already_out => "Already out"
  }
}
