// Searches a guide, and gives a card for each entry that's found.
import text_search
import /share/searching { search_words }
import /share/story { Character }
import ./entries { Entry }

pub data Excerpt { text: Text, is_crossed_out: Bool }

pub data Card {
  lead: Character,
  aliases: List<Character>,
  excerpt: Excerpt?,
  fact_count: Int,
  crossed_out_count: Int,
}

// An entry has to have every word, in its names or in what's known of it. The more of them that are
// in its names, the earlier it comes.
pub fn search(guide: [Entry], typed: Str) -> List<Card> {
  words = search_words(typed)
  found = guide.filter(entry => count_words(all_text(entry), words) == words.size)
  found
    .sorted_by(entry => (-count_words(names(entry), words), text_search.fold(entry.lead.name)))
    .map(entry => Card(entry, words))
}

fn count_words(text: Str, words: [Text]) -> Int {
  folded = text_search.fold(text)
  words.count(word => folded.contains(word))
}

fn names(entry: Entry) -> Text {
  ([entry.lead] + entry.aliases).map(it => Text(it.name)).join(" ")
}

fn all_text(entry: Entry) -> Text {
  "{names(entry)} {excerpts(entry).map(it => it.text).join(" ")}"
}

// The excerpt shows why the entry was found, if its names don't.
fn Card.new(entry: Entry, words: [Text]) -> Card {
  unexplained = words.filter(word => not text_search.contains(names(entry), word))
  Card {
    lead: entry.lead,
    aliases: entry.aliases,
    excerpt: excerpts(entry).min_by(it => -count_words(it.text, unexplained)),
    fact_count: entry.known.facts.size,
    crossed_out_count: entry.known.crossed_out.size,
  }
}

// Facts that were learned under the entry's own name come first, since they introduce it best.
fn excerpts(entry: Entry) -> List<Excerpt> {
  facts = entry.known.facts.sorted_by(line => line.about.id != entry.lead.id)
  facts.map(line => Excerpt { text: line.text, is_crossed_out: false })
    + entry.known.crossed_out.map(it => Excerpt { text: it.belief.text, is_crossed_out: true })
}
