// Stories for the tests that need no server.
import /share/look { plain_look }
import /share/story { Character, Episode, Fact }

fn person(name: Str) -> Character { Character { id: name, name, look: plain_look } }

// A fact's text is its id too.
pub fn fact(name: Str, text: Str, really: Text? = none, disproves: List<Text> = []) -> Fact {
  episode = Episode { id: "1", season: 1, number: 1, title: "Pilot" }
  Fact {
    id: text,
    episode,
    about: person(name),
    text,
    really: really.map(it => person(it)),
    disproves,
  }
}

// With so few characters and wordings, an unmasking or a belief is often repeated.
type Someone = Int where 0 <= it <= 2
type StepsBack = Int where 0 <= it <= 2
type Wording = Int where 0 <= it <= 2
const wordings: List<Text> = ["Hums.", " HUMS. ", "Hums"]

pub data Drawn {
  about: Someone,
  wording: Wording,
  really: Someone?,
  disproves: StepsBack?,
  shares_episode: Bool,
}

pub type Plot = List<Drawn> where it.size <= 12

// Makes a story that the server would accept. Its episodes' ids sort in the story's order.
pub fn story_of(plot: Plot) -> List<Fact> {
  var facts = List<Fact>(), episode_count = 0
  for i, drawn in plot {
    name: Text = "P{drawn.about}"
    face = if drawn.really == drawn.about { none } else { drawn.really.map(it => Text("P{it}")) }
    beliefs = facts.filter(it => it.names(name)).reversed()
    ticked = if drawn.disproves is some(n) { beliefs.get(n)?.id } else { none }
    told = fact(name, "{i}", really: face, disproves: [ticked].filter_map(it => it))
    if not drawn.shares_episode { episode_count += 1 }
    facts.push(Fact {
      ..told,
      text: wordings[drawn.wording],
      episode: Episode { ..told.episode, id: "{episode_count.zero_pad(2)}" },
    })
  }

  facts
}
