import ./helpers/plots { fact }
import ./helpers/rules { are_repeats, ticks_or_replaces }
import ./threads { threads_of }

// Writes an entry as "Lead+Alias: fact, ~belief".
fn describe(facts: [Fact]) -> List<Text> {
  build(facts).map(entry => {
    names = ([entry.lead] + entry.aliases).map(it => "{it.name}")
    lines =
      entry.known.facts.map(it => it.text) + entry.known.crossed_out.map(it => "~{it.belief.text}")
    "{names.join("+")}: {lines.join(", ")}"
  })
}

expect describe([]).is_empty()

test "entries are joined by an unmasking, under the name behind the mask" {
  (flies, shy) = (fact("Comet", "flies"), fact("Pip", "shy"))
  expect describe([flies, shy]) == ["Comet: flies", "Pip: shy"]
  expect describe([flies, shy, fact("Comet", "unmasked", really: "Pip")])
    == ["Pip+Comet: flies, shy, unmasked"]
}

test "a mask behind a mask is only joined as far as the viewer has seen" {
  (outer, inner) = (fact("A", "outer", really: "B"), fact("B", "inner", really: "C"))
  expect describe([outer, fact("C", "bakes")]) == ["B+A: outer", "C: bakes"]
  expect describe([outer, inner]) == ["C+A+B: outer, inner"]
  expect describe([inner, outer]) == ["C+B+A: inner, outer"]
}

test "a belief stays crossed out when its correction is disproved too" {
  chain = [
    fact("Pip", "six"),
    fact("Pip", "seven", disproves: ["six"]),
    fact("Pip", "eight", disproves: ["seven"]),
  ]
  expect describe(chain) == ["Pip: eight, ~six, ~seven"]
}

test "a false unmasking comes apart again, and is crossed out in both entries" {
  hoax = [fact("Comet", "unmasked", really: "June"), fact("Comet", "hoax", disproves: ["unmasked"])]
  expect describe(hoax) == ["Comet: hoax, ~unmasked", "June: ~unmasked"]
}

test "a mask has one face, even within an episode, but a face may have several masks" {
  (june, pip) = (fact("Comet", "june", really: "June"), fact("Comet", "pip", really: "Pip"))
  expect describe([june, pip]) == ["June: ~june", "Pip+Comet: pip, ~june"]
  expect describe([pip, fact("Comet", "again", really: "Pip")]) == ["Pip+Comet: pip, again"]
  expect describe([pip, fact("Owl", "too", really: "Pip")]) == ["Pip+Comet+Owl: pip, too"]
}

// It would take minutes to go through all of the facts for each character.
test "a guide to a huge cast is built within a test's time limit" {
  guide = build(List.filled_by(40_000, n => fact("P{n / 2}", "{n}")))
  expect guide.size == 20_000 and guide.all(it => it.known.facts.size == 2)
}

// ## A slow, plain model

type Someone = Int where 0 <= it <= 5
type Position = Int where 0 <= it <= 11

// Unlike a Plot, these include what the server would refuse, such as a tick on a later fact or on
// another character's, or someone who's unmasked as themselves.
data AnyFact { about: Someone, really: Someone?, disproves: Position?, is_copy: Bool }

// Everyone who can be reached from `start` by unmaskings, in either direction.
fn reachable(facts: [Fact], start: Str) -> Set<Text> {
  var found = Set<Text>()
  found.add(start)
  for _ in 0..6 {
    for link in facts {
      other = link.really else continue
      if found.has(link.about.id) or found.has(other.id) { found.extend([link.about.id, other.id]) }
    }
  }

  found
}

// The episodes with a fact that has this one ticked, or with a later fact that ticks or replaces
// any earlier repeat of it.
fn episodes_against(facts: [Fact], belief: Fact) -> List<Episode> {
  var found = List<Episode>(), tellings = List<Fact>()
  for it in facts {
    is_against_one = tellings.any(told => ticks_or_replaces(it, told))
    is_against = it.disproves.has(belief.id) or (tellings.has(belief) and is_against_one)
    if is_against and not found.has(it.episode) { found.push(it.episode) }
    if are_repeats(Line(it), Line(belief)) { tellings.push(it) }
  }

  found
}

fn facts_from(jumble: [AnyFact]) -> List<Fact> {
  var facts = List<Fact>()
  for i, it in jumble {
    disproves: List<Text> = if it.disproves is some(target) { ["{target}"] } else { [] }
    told = fact("P{it.about}", "{i}", really: it.really.map(n => "P{n}"), disproves: disproves)
    text: Text = if not it.is_copy { "{i}" } else if i % 2 == 0 { "Hums." } else { " HUMS. " }
    facts.push(Fact { ..told, text, episode: Episode { ..told.episode, id: "{i / 3}" } })
  }

  facts
}

test "any facts at all give the entries that the model does" (jumble: List<AnyFact>) {
  facts = facts_from(jumble)
  standing = facts.filter(it => episodes_against(facts, it).is_empty())
  guide = build(facts)
  for n in 0..=5 {
    name: Text = "P{n}"
    theirs = guide.filter(entry => entry.goes_by(name))
    expect theirs.size == if facts.any(it => it.names(name)) { 1 } else { 0 }
    entry = theirs.first() else continue

    group = reachable(standing, name)
    expect ([entry.lead] + entry.aliases).map(it => it.id).sorted() == group.keys().sorted()
    about = facts.filter(it => group.any(id => it.names(id)))
    expect entry.known.facts.map(it => it.id)
      == about.filter(it => standing.has(it)).map(it => it.id)
    expect entry.known.crossed_out.map(it => it.belief.id)
      == about.filter(it => not standing.has(it)).map(it => it.id)
    expect entry.known.crossed_out.map(it => it.disproved_in)
      == about.filter(it => not standing.has(it)).map(it => episodes_against(facts, it))
  }
}

test "the writers' lists have the model's ties, on both facts" (jumble: List<AnyFact>) {
  // The server only saves a tick on an earlier fact.
  var facts = facts_from(jumble)
  for i, edit it in facts { it.disproves.retain(id => (id.to_int() else never) < i) }

  listed = threads_of(facts, _ => true)
  for thread in listed {
    expect Set.of(thread.disproved_by.map(it => it.episode.id)).keys()
      == episodes_against(facts, thread.fact).map(it => it.id)
    expect thread.disproves
      == listed.filter(it => it.disproved_by.has(thread.fact)).map(it => it.fact)
  }
}
