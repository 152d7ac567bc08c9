// The guide's front page has a card for each entry.
import text_search
import /share/story { Character }
import ./entries { Entry }

pub data Excerpt { text: Text, is_crossed_out: Bool }

pub data Card {
  lead: Character,
  aliases: List<Character>,
  excerpt: Excerpt?,
  fact_count: Int,
  crossed_out_count: Int,
}

pub fn of(guide: [Entry]) -> List<Card> {
  guide.map(entry => Card(entry)).sorted_by(card => text_search.fold(card.lead.name))
}

fn Card.new(entry: Entry) -> Card {
  Card {
    lead: entry.lead,
    aliases: entry.aliases,
    excerpt: excerpts(entry).first(),
    fact_count: entry.known.facts.size,
    crossed_out_count: entry.known.crossed_out.size,
  }
}

// Facts that were learned under the entry's own name come first, since they introduce it best.
fn excerpts(entry: Entry) -> List<Excerpt> {
  facts = entry.known.facts.sorted_by(line => line.about.id != entry.lead.id)
  facts.map(line => Excerpt { text: line.text, is_crossed_out: false })
    + entry.known.crossed_out.map(it => Excerpt { text: it.belief.text, is_crossed_out: true })
}
