// Writers and viewers take generated steps, on the server and on a plain model of NOTES.md. Unlike
// the proofs, this would notice a fair change being refused, or an entry that's out of order.
import calls { Edit, Seen }
import server/scenarios { TestClient }
import /share/look { plain_look }
import /share/schedule { Premiere }
import /share/story { Character, Episode, Fact }
import ./account { joined, signed_in }
import ./cast
import ./checklist
import ./entries { CrossedOut, Knowledge, Line }
import ./episodes
import ./facts
import ./guide
import ./helpers/rules { are_repeats, said_once, ticks_or_replaces }
import ./helpers/writing { add_character, add_episode, episode_edit }
import ./main { play }
import ./premieres

// With so few episodes and characters, steps often meet. A Position wraps around the facts.
type Slot = Int where 0 <= it <= 3
type Position = Int where 0 <= it <= 7
data Draft { episode: Slot, about: Slot, really: Slot?, disproves: Position? }

type Step =
  | add(Draft)
  | repeat(Position, Slot)
  | rewrite(Position, Draft)
  | move(Position, Slot)
  | delete(Position)
  | renumber(Slot, Position)
  | delete_episode(Slot)
  | delete_character(Slot)
  | check(Slot, Bool)
  | withdraw(Slot)
  | release(Slot)

type Steps = List<Step> where it.size <= 12

// `facts` is in the order of writing, and `gone` has the ids of deleted episodes and characters.
data Model {
  episodes: List<Episode>,
  cast: List<Character>,
  seen: Set<Text>,
  facts: List<Fact> = [],
  gone: Set<Text> = Set(),
  drafts: Set<Text> = Set(),
}

fn Model.story(self) -> List<Fact> {
  @facts.sorted_by(it => (it.episode.season, it.episode.number))
}

fn is_about(fact: Fact, who: Character) -> Bool { fact.about == who or fact.really == who }

fn Model.may_be_saved(self) -> Bool {
  told = @story()
  for i, fact in told {
    if @gone.has(fact.episode.id) or fact.really == fact.about { return false }
    if @cast.any(who => @gone.has(who.id) and is_about(fact, who)) { return false }
    for id in fact.disproves {
      if not told[..i].any(it => it.id == id and is_about(it, fact.about)) { return false }
    }
  }

  numbers = @episodes.filter(it => not @gone.has(it.id)).map(it => (it.season, it.number))
  Set.of(numbers).size == numbers.size
}

fn Model.known(self, is_wanted: fn(Fact) -> Bool) -> Knowledge {
  watched = @story().filter(it => @seen.has(it.episode.id))
  var known = Knowledge { facts: [], crossed_out: [] }
  for i, fact in watched {
    if not is_wanted(fact) { continue }
    Fact { id, episode, about, text, really, .. } = fact
    var against = List<Episode>()
    for j in i + 1..watched.size {
      later = watched[j]
      tellings = watched[..j].filter(it => are_repeats(Line(it), Line(fact)))
      if tellings.any(it => ticks_or_replaces(later, it)) and not against.has(later.episode) {
        against.push(later.episode)
      }
    }

    line = Line { id, episode, about, text, really }
    if against.is_empty() {
      known.facts.push(line)
    } else {
      known.crossed_out.push(CrossedOut { belief: line, disproved_in: against })
    }
  }

  known
}

fn Model.same_person(self, who: Character) -> List<Character> {
  var found: List<Character> = [who]
  for _ in @cast {
    for line in @known(_ => true).facts {
      face = line.really else continue
      if found.has(line.about) or found.has(face) { found.extend([line.about, face]) }
    }
  }

  @cast.filter(it => found.has(it))
}

fn Model.fact_from(self, draft: Draft, id: Str, text: Str) -> Fact {
  ticked = if draft.disproves is some(n) { @facts.get(n % max(@facts.size, 1))?.id } else { none }
  Fact {
    id,
    episode: @episodes[draft.episode],
    about: @cast[draft.about],
    text,
    really: draft.really.map(it => @cast[it]),
    disproves: if ticked is some(belief_id) { [belief_id] } else { [] },
  }
}

fn Model.add(edit self, writer: TestClient, fact: Fact) -> Int {
  reply = writer.post_call(Server.facts.add(fact.details()))
  saved = writer.send(Server.facts.beliefs(fact.about.id))
    .first_where(it => it.text == fact.text and not @facts.any(known => known.id == it.id))
  @facts.push(Fact { ..fact, id: saved?.id else fact.id })
  reply.status()
}

// A fact that moves goes to the end of its new episode.
fn Model.rewrite(edit self, writer: TestClient, at: Int, fact: Fact) -> Int {
  was = @facts.remove(at)
  @facts.insert(if was.episode == fact.episode { at } else { @facts.size }, fact)

  // Every episode here has been out, so a viewer might read any of them.
  is_let_out = @drafts.has(was.episode.id) and was.episode != fact.episode
  change = Edit.of(was.details(), fact.details())
  if is_let_out {
    expect writer.send(Server.facts.update(was.id, change)) fails _
  }

  writer.post_call(Server.facts.update(was.id, change, is_confirmed: is_let_out)).status()
}

// Takes the step in the model, allowed or not, and returns the status of the server's reply to it.
fn Model.attempt(edit self, writer: TestClient, viewer: TestClient, step: Step, text: Str) -> Int {
  match step {
    :add(draft) => @add(writer, @fact_from(draft, "refused", text))
    :repeat(n, slot) => {
      told = copy @facts[n % @facts.size]
      @add(writer, Fact {
        ..told,
        id: "refused",
        episode: @episodes[slot],
        text: " {told.text.upper_ascii()}",
      })
    }
    :rewrite(n, draft) => {
      at = n % @facts.size
      @rewrite(writer, at, @fact_from(draft, @facts[at].id, text))
    }
    :move(n, slot) => {
      at = n % @facts.size
      @rewrite(writer, at, Fact { ..@facts[at], episode: @episodes[slot] })
    }
    :delete(n) =>
      writer.post_call(Server.facts.delete(Seen.of(@facts.remove(n % @facts.size)))).status()
    :renumber(slot, place) => {
      was = copy @episodes[slot]
      now = Episode { ..was, season: 1 + place / 4, number: 1 + place % 4 }
      @episodes[slot] = now
      for edit it in @facts {
        if it.episode == was { it.episode = now }
      }

      writer.post_call(episode_edit(was, season: now.season, number: now.number)).status()
    }
    :delete_episode(slot) => {
      @gone.add(@episodes[slot].id)
      writer.post_call(Server.episodes.delete(Seen.of(@episodes[slot]))).status()
    }
    :delete_character(slot) => {
      @gone.add(@cast[slot].id)
      writer.post_call(Server.cast.delete(Seen.of(@cast[slot]))).status()
    }
    :check(slot, is_seen) => {
      id = copy @episodes[slot].id
      if is_seen { @seen.add(id) } else { @seen.swap_remove(id) }
      viewer.post_call(Server.checklist.set_seen(id, is_seen)).status()
    }
    :withdraw(slot) => {
      id = copy @episodes[slot].id
      @drafts.add(id)
      was = writer.send(Server.premieres.of(id)).premiere catch _ { Premiere.unset }
      writer.post_call(Server.premieres.set(id, Edit.of(was, Premiere.unset), is_confirmed: true))
        .status()
    }
    :release(slot) => {
      @drafts.swap_remove(@episodes[slot].id)
      writer.post_call(Server.premieres.release_now(Seen.of(@episodes[slot]))).status()
    }
  }
}

fn Model.has_missing_target(self, step: Step) -> Bool {
  match step {
    :renumber(slot, _) | :delete_episode(slot) | :withdraw(slot) | :release(slot) =>
      @gone.has(@episodes[slot].id)
    :check(slot, true) => {
      id = @episodes[slot].id
      @gone.has(id) or (@drafts.has(id) and not @seen.has(id))
    }
    :delete_character(slot) => @gone.has(@cast[slot].id)
    else => false
  }
}

// Whether the lead's entry has this name, if only on a disproved unmasking, and a fact in these
// words.
fn Model.shows_both(self, lead: Character, who: Character, text: Str) -> Bool {
  names = @same_person(lead)
  shown = @facts.filter(fact => @seen.has(fact.episode.id) and names.any(it => is_about(fact, it)))
  shown.any(it => is_about(it, who))
    and shown.any(it => it.text.trim().equals_no_case_ascii(text.trim()))
}

fn Model.check_guide(self, viewer: TestClient) {
  cards = viewer.send(Server.guide.search(""))
  for who in @cast {
    names = @same_person(who)
    known = said_once(@known(fact => names.any(it => is_about(fact, it))))
    texts = known.facts.map(it => it.text) + known.crossed_out.map(it => it.belief.text)
    theirs = cards.filter(it => it.lead == who or it.aliases.has(who))
    expect theirs.map(it => (it.fact_count, it.crossed_out_count))
      == List.filled(min(texts.size, 1), (Int(known.facts.size), Int(known.crossed_out.size)))
    if texts.is_empty() {
      expect viewer.send(Server.guide.entry(who.id)) fails e and e.kind is :not_found
      continue
    }

    entry = viewer.send(Server.guide.entry(who.id))
    expect entry.known == known
    expect ([entry.lead] + entry.aliases).sorted_by(it => Text(it.name)) == names
    if @facts.last() is some(newest) {
      found = viewer.send(Server.guide.search("{who.name} {newest.text}"))
      leads = cards.map(it => it.lead).filter(lead => @shows_both(lead, who, newest.text))
      expect found.map(it => it.lead) == leads.sorted_by(it => (it != entry.lead, Text(it.name)))
    }
  }

  for episode in @episodes.filter(it => @seen.has(it.id) and not @gone.has(it.id)) {
    expect viewer.send(Server.guide.recap(episode.id)).known == @known(it => it.episode == episode)
  }
}

// A belief and its correction, and an unmasking, so that the first steps have something to break.
const opening: List<Step> = [
  :add(Draft { episode: 1, about: 0, really: none, disproves: none }),
  :add(Draft { episode: 2, about: 0, really: none, disproves: 0 }),
  :add(Draft { episode: 1, about: 0, really: 1, disproves: none }),
]

fn compare_with_model(steps: [Step]) {
  play(() => {
    (writer, viewer) = (signed_in("admin"), joined("ann"))
    parts = [1, 2, 3, 4].map(number => Episode {
      id: add_episode(writer, number, "Part"),
      season: 1,
      number,
      title: "Part",
    })

    names: List<Text> = ["Ada", "Ben", "Cy", "Dot"]
    everyone =
      names.map(name => Character { id: add_character(writer, name), name, look: plain_look })
    var model = Model { episodes: parts, cast: everyone, seen: Set.of(parts.map(it => it.id)) }
    viewer.send(Server.checklist.set_all_seen(model.seen.keys(), true))

    for i, step in opening + steps {
      if model.facts.is_empty()
          and step is :repeat(_, _) | :rewrite(_, _) | :move(_, _) | :delete(_) {
        continue
      }

      var next = copy model
      status = next.attempt(writer, viewer, step, "clue{i.zero_pad(3)}")
      if next.may_be_saved() and not model.has_missing_target(step) {
        expect status == 200
        model = next
      } else {
        // A 500 would mean that only an invariant had stopped it.
        expect status is 400 | 404
      }

      model.check_guide(viewer)
    }
  })
}

test "the server saves, refuses and shows just what the model does" (steps: Steps) with scenarios {
  set_time_limit(5m)
  compare_with_model(steps)
}

test "it agrees on a ring of masks, and on rows that were deleted while in use" with scenarios {
  compare_with_model([
    :add(Draft { episode: 0, about: 1, really: 2, disproves: none }),
    :add(Draft { episode: 3, about: 2, really: 0, disproves: none }),
    :renumber(0, 4),
    :check(1, false),
    :check(1, true),
    :move(4, 1),
    :delete_episode(3),
    :move(4, 3),
    :renumber(2, 3),
    :check(3, false),
    :check(3, true),
    :delete_character(3),
    :rewrite(2, Draft { episode: 1, about: 0, really: 3, disproves: none }),
  ])
}

test "it agrees on repeats of an unmasking, as they're skipped, moved and deleted" with scenarios {
  compare_with_model([
    :add(Draft { episode: 0, about: 1, really: 0, disproves: none }),
    :add(Draft { episode: 2, about: 0, really: 1, disproves: none }),
    :add(Draft { episode: 3, about: 1, really: none, disproves: 2 }),
    :check(1, false),
    :check(1, true),
    :move(4, 3),
    :add(Draft { episode: 3, about: 0, really: 2, disproves: none }),
    :renumber(0, 4),
    :delete(3),
  ])
}

test "it agrees on copies of a fact, as they're disproved, moved and skipped" with scenarios {
  compare_with_model([
    :repeat(0, 0),
    :repeat(1, 3),
    :repeat(2, 0),
    :add(Draft { episode: 1, about: 0, really: none, disproves: 3 }),
    :repeat(2, 2),
    :add(Draft { episode: 3, about: 0, really: 2, disproves: none }),
    :move(5, 1),
    :check(1, false),
    :check(1, true),
    :renumber(3, 4),
    :delete(4),
  ])
}

test "it agrees on a withdrawn episode, as it's kept, edited, unchecked and released"
    with scenarios {
  compare_with_model([
    :withdraw(2),
    :add(Draft { episode: 2, about: 2, really: 3, disproves: none }),
    :check(2, true),
    :move(3, 3),
    :check(2, false),
    :check(2, true),
    :release(2),
    :check(2, true),
  ])
}
