// What a writer is asked before a change is saved. Only the server can tell when to ask, since a
// page's clock may be wrong and its lists out of date.
import calls { CallError }

pub table Question    | text: Str                                  | accept: Str {
  release             | "Release this episode now?"                | "Release"
  withdrawal          | "Withdraw this episode?"                   | "Withdraw"
  fact_let_out        | "Move this fact out of a draft?"           | "Move it"
  fact_into_withdrawn | "Move this fact into a withdrawn episode?" | "Move it"
}

pub fn Question.detail(self) -> Str {
  match self {
    :release => "Every viewer will see its title at once, and can check it off and read its facts."
    :withdrawal => "It will be a draft again. Anyone who has already checked it off keeps it, and will see your later edits too."
    :fact_let_out =>
      "Its new episode is out, so everyone who has checked that off will see the fact at once."
    :fact_into_withdrawn => "Its new episode has been out, so viewers may have kept it. Any who have will see the fact at once."
  }
}

// The page asks the question when it gets this, and then sends the change again with
// `is_confirmed`.
pub fn Question.refusal(self) -> CallError {
  calls.invalid("Nothing was saved, since this has to be confirmed. {@detail()}").with_code(@name)
}
