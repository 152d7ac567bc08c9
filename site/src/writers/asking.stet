// Asks a writer whether to go on with a change that the server wants confirmed.
import calls { CallError }
import widgets/dialog
import /share/warnings { Warning }

pub fn agrees_to(warning: Warning) -> Bool {
  await dialog.confirm(warning.question, detail: warning.detail(), accept: warning.accept)
}

// Any other refusal is passed on, for the form to show.
pub fn overrules(refusal: CallError) -> Bool {
  warning = Warning.from_name(refusal.code else "") else fail refusal
  await agrees_to(warning)
}
