// How a search is read. The server finds entries by these words, and the page marks them.
import text_search
import unicode

// This bounds the work that one search can ask for.
const max_words = 20

// Punctuation ends a word. But a search with no letter or digit may be for a name such as "???", so
// there only an apostrophe does, which a phone types curly where a writer may have it straight.
pub fn search_words(typed: Str) -> List<Text> {
  // The page takes a blank search that finds nobody to mean that nobody has been met.
  claim if typed.is_blank() { result.is_empty() }

  if typed.is_blank() { return [] }
  folded = text_search.fold(typed)
  is_worded = folded.chars.any(c => unicode.is_letter(c) or unicode.is_digit(c))
  parts = unicode.split_where(folded, c => {
    is_gap(c) or if is_worded { is_punctuation(c) } else { c is '\'' | '’' }
  })

  var words = parts.filter(it => not it.is_empty()).map(word => Text(word))
  words.truncate(max_words)
  words
}

// Thai and Khmer part their words with a zero-width space.
fn is_gap(c: Char) -> Bool { c.is_space() or c == '\u{200b}' }

fn is_punctuation(c: Char) -> Bool { unicode.category(c).label.starts_with("P") }

pub data Piece { text: Text, is_match: Bool }

// Cuts a text into the runs that have one of the words, and those between them.
pub fn pieces(text: Str, typed: Str) -> List<Piece> {
  spans = search_words(typed).flat_map(word => text_search.find_all(text, word))
  var found = List<Piece>(), done = 0
  for span in spans.sorted_by(it => it.start) {
    if span.end <= done { continue }
    start = max(done, span.start)
    found.push(Piece { text: text[done..start], is_match: false })
    found.push(Piece { text: text[start..span.end], is_match: true })
    done = span.end
  }

  found.push(Piece { text: text[done..], is_match: false })
  found
}

expect search_words("  Café  O’Clock ") == ["cafe", "o", "clock"]
expect search_words("a,".repeat(30)).size == 20

expect pieces("A Café kite", "kit cafe ite").filter(it => it.is_match).map(it => it.text)
  == ["Café", "kit", "e"]

test "marking a text neither loses nor repeats any of it" (text: Text, typed: Text) {
  expect pieces(text, "{typed} {text.first_bytes(3)}").map(it => it.text).join("") == text
}
