// Searches a guide, and gives a card for each entry that's found.
import text_search
import /share/searching { search_words }
import /share/story { Character }
import ./copies { beliefs_in, line_count }
import ./entries { Entry, Line, line_for }
import ./learned { Learned, Names }

pub data Excerpt { text: Text, is_crossed_out: Bool }

pub data Card {
  lead: Character,
  aliases: List<Character>,
  excerpt: Excerpt?,
  fact_count: Int,
  crossed_out_count: Int,
}

// An entry has to have every word, in its names or in what's known of it. The more of them that are
// in its names, the earlier it comes.
pub fn search(guide: [Entry], typed: Str) -> List<Card> {
  claim every card in result {
    any entry in guide { card.is_for(entry) }
  }

  claim every id: Text {
    result.count(card => card.names().has(id)) <= guide.count(entry => entry.names().has(id))
  }

  claim if search_words(typed).is_empty() {
    every entry in guide {
      any card in result { card.is_for(entry) }
    }
  }

  words = search_words(typed)
  found = guide.filter(entry => count_words(all_text(entry), words) == words.size)
  spec unranked = found
  ranked =
    found.sorted_by(entry => (-count_words(names(entry), words), text_search.fold(entry.lead.name)))
  cards = ranked.map(entry => Card(entry, words))
  prove every id: Text {
    unranked.count(it => it.names().has(id)) <= guide.count(it => it.names().has(id))
  }

  proof cards_keep_names(cards, ranked, unranked)
  cards
}

fn count_words(text: Str, words: [Text]) -> Int {
  folded = text_search.fold(text)
  words.count(word => folded.contains(word))
}

fn names(entry: Entry) -> Text {
  ([entry.lead] + entry.aliases).map(it => Text(it.name)).join(" ")
}

fn all_text(entry: Entry) -> Text {
  "{names(entry)} {passages(entry).map(it => it.words).join(" ")}"
}

// The excerpt shows why the entry was found, if its names don't.
fn Card.new(entry: Entry, words: [Text]) -> Card {
  claim result.is_for(entry)

  unexplained = words.filter(word => not text_search.contains(names(entry), word))
  (fact_count, crossed_out_count) = copies.count_lines(entry.known)
  Card {
    lead: entry.lead,
    aliases: entry.aliases,
    excerpt: passages(entry).min_by(it => -count_words(it.words, unexplained))?.excerpt,
    fact_count,
    crossed_out_count,
  }
}

// A fact as a card would quote it, and all the words that it's found by.
data Passage { excerpt: Excerpt, words: Text }

// An entry heads an unmasking with its two names, even once they've come apart.
fn Passage.new(line: Line, is_crossed_out: Bool) -> Passage {
  heading: Text = if line.really is some(face) { "{line.about.name} {face.name} " } else { "" }
  Passage { excerpt: Excerpt { text: line.text, is_crossed_out }, words: heading + line.text }
}

// Facts that were learned under the entry's own name come first, since they introduce it best.
fn passages(entry: Entry) -> List<Passage> {
  claim every it in result { it.excerpt.is_from(entry) }
  claim result.size == entry.known.facts.size + entry.known.crossed_out.size

  facts = entry.known.facts.sorted_by(line => line.about.id != entry.lead.id)
  facts.map(line => Passage(line, false))
    + entry.known.crossed_out.map(it => Passage(it.belief, true))
}

// ## What the claims mean

pub spec fn Card.names(self) -> Names { Names { lead: @lead, aliases: @aliases } }

// A disproved belief is neither counted nor quoted as a fact, and nothing else is crossed out.
// The counts are the numbers of lines that `shows_once` allows the entry.
pub spec fn Card.sums_up(self, learned: Learned) -> Bool {
  own = learned.about(@names())
  @fact_count == line_count(own.standing.map(line_for))
    and @crossed_out_count == line_count(own.disproved.map(line_for))
    and @excerpt is some(excerpt)
    and if excerpt.is_crossed_out {
      any belief in own.disproved { belief.text == excerpt.text }
    } else {
      any fact in own.standing { fact.text == excerpt.text }
    }
}

pub spec fn Card.is_for(self, entry: Entry) -> Bool {
  @lead == entry.lead
    and @aliases == entry.aliases
    and @fact_count == line_count(entry.known.facts)
    and @crossed_out_count == line_count(beliefs_in(entry.known.crossed_out))
    and if @excerpt is some(excerpt) {
      excerpt.is_from(entry)
    } else {
      entry.known.facts.is_empty() and entry.known.crossed_out.is_empty()
    }
}

spec fn Excerpt.is_from(self, entry: Entry) -> Bool {
  if @is_crossed_out {
    any it in entry.known.crossed_out { it.belief.text == @text }
  } else {
    any line in entry.known.facts { line.text == @text }
  }
}

proof fn cards_keep_names(cards: [Card], ranked: [Entry], found: [Entry]) {
  require is_permutation(ranked, found)
  require cards.size == ranked.size and every i in 0..cards.size { cards[i].is_for(ranked[i]) }

  claim every id: Text {
    cards.count(it => it.names().has(id)) == found.count(it => it.names().has(id))
  }

  prove every id: Text {
    cards.count(it => it.names().has(id)) == ranked.count(it => it.names().has(id))
  }
}
