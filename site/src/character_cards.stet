// The cards that a guide opens with.
import icons { Icon }
import /share/searching
import /share/story { Character }
import /src/cards { Card }
import ./portrait { Portrait }

pub view CardFace(card: Card, search: Str = "") {
  <Portraits lead={card.lead} aliases={card.aliases}/>
  <div class="card-words">
    <h2><Marked text={card.lead.name} search={search}/></h2>
    <Aliases aliases={card.aliases}/>
    if card.excerpt is some(excerpt) {
      <p class="excerpt">
        if excerpt.is_crossed_out {
          <strong>"Not true: "</strong>
          <s><Marked text={excerpt.text} search={search}/></s>
        } else {
          <Marked text={excerpt.text} search={search}/>
        }
      </p>
    }
    <small class="muted">
      {card.fact_count.with_noun("fact", "facts")}
      if card.crossed_out_count > 0 { " · {card.crossed_out_count} crossed out" }
    </small>
  </div>
}

// Someone's face, with their disguises beside it.
pub view Portraits(lead: Character, aliases: List<Character>) {
  <div class="stage" style.background-color={lead.look.color.fill}>
    <Portrait look={lead.look}/>
    for alias in aliases { <Portrait look={alias.look}/> }
  </div>
}

pub view Aliases(aliases: List<Character>) {
  if not aliases.is_empty() {
    <p class="aliases">
      <Icon name={icons.venetian_mask}/>
      <span>"Also known as {aliases.map(it => Text(it.name)).join(" and ")}"</span>
    </p>
  }
}

view Marked(text: Str, search: Str) {
  for i, piece in searching.pieces(text, search) key i {
    if piece.is_match { <mark>{piece.text}</mark> } else { {piece.text} }
  }
}
