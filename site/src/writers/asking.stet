// Asks a writer whether to go on with a change that the server wants confirmed.
import calls { CallError }
import widgets/dialog
import /share/questions { Question }

pub fn agrees_to(question: Question) -> Bool {
  await dialog.confirm(question.text, detail: question.detail(), accept: question.accept)
}

// Any other refusal is passed on, for the form to show.
pub fn overrules(refusal: CallError) -> Bool {
  question = Question.from_name(refusal.code else "") else fail refusal
  await agrees_to(question)
}
