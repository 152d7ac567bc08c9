// How a search is read. The server finds entries by these words, and the page marks them.
import text_search

// This bounds the work that one search can ask for.
const max_words = 20

// A phone types a curly apostrophe where a writer may have a straight one, so both end a word.
pub fn search_words(typed: Str) -> List<Text> {
  spaced = text_search.fold(typed).replace("’", " ").replace("'", " ")
  var words = spaced.words().list().map(word => Text(word))
  words.truncate(max_words)
  words
}

pub data Piece { text: Text, is_match: Bool }

// Cuts a text into the runs that have one of the words, and those between them.
pub fn pieces(text: Str, typed: Str) -> List<Piece> {
  spans = search_words(typed).flat_map(word => text_search.find_all(text, word))
  var found = List<Piece>(), done = 0
  for span in spans.sorted_by(it => it.start) {
    if span.end <= done { continue }
    start = max(done, span.start)
    found.push(Piece { text: text[done..start], is_match: false })
    found.push(Piece { text: text[start..span.end], is_match: true })
    done = span.end
  }

  found.push(Piece { text: text[done..], is_match: false })
  found
}

expect search_words("  Café  O’Clock ") == ["cafe", "o", "clock"]

expect pieces("A Café kite", "kit cafe ite").filter(it => it.is_match).map(it => it.text)
  == ["Café", "kit", "e"]

test "marking a text neither loses nor repeats any of it" (text: Text, typed: Text) {
  expect pieces(text, "{typed} {text.first_bytes(3)}").map(it => it.text).join("") == text
}
