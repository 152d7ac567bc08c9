// A writer schedules episodes and a viewer checks them off, in generated steps, while time passes.
// After each one, the viewer's checklist is compared with a plain model of NOTES.md. The writer
// also moves a secret about, and has to be asked just when that might let it out.
import calls { Edit, Seen }
import server/scenarios { TestClient, move_clock }
import /share/schedule { AirDate, Airing, Premiere, Stage }
import /share/story { Episode, FactDetails }
import ./account { joined, signed_in }
import ./checklist { Item }
import ./episodes
import ./facts
import ./guide
import ./helpers/writing { add_character, add_episode, add_fact, episode_edit, set_premiere }
import ./main { play }
import ./orders
import ./premieres

type Slot = Int where 0 <= it <= 3
type Hour = Int where 0 <= it <= 3
type When = by_default | not_scheduled | at(Hour)

type Step =
  | premiere(Slot, Hour?)
  | release(Slot)
  | air(Slot, When)
  | air_all_below(Slot, When)
  | move_last(Slot)
  | choose_peru(Bool)
  | check(Slot, Bool)
  | catch_up(Slot)
  | next_hour
  | retitle(Slot)
  | move_secret(Slot)

type Steps = List<Step> where it.size <= 16

data Row {
  episode: Episode,
  out_at: Hour?,
  airs: When = :by_default,
  is_seen: Bool = false,
  has_been_out: Bool = false,
}

// `rows` is in the story's order, and `peru` has their positions as they air there.
data Model {
  began: Moment,
  peru_id: Text,
  rows: List<Row>,
  peru: List<Int> = [0, 1, 2, 3],
  is_in_peru: Bool = true,
  hour: Int = 0,
  secret_slot: Slot = 3,
}

fn Model.moment(self, hour: Int) -> Moment { @began + 1h * hour }

fn Model.air_date(self, airs: When) -> AirDate {
  match airs {
    :by_default => :with_premiere
    :not_scheduled => :not_scheduled
    :at(hour) => :at(@moment(hour))
  }
}

fn Model.is_out(self, row: Row) -> Bool { row.out_at is some(hour) and hour <= @hour }

fn Model.is_known(self, row: Row) -> Bool { row.is_seen or @is_out(row) }

fn Model.is_here(self, row: Row) -> Bool {
  row.is_seen
    or not @is_in_peru
    or row.airs is :by_default
    or (row.airs is :at(hour) and hour <= @hour)
}

fn Model.air(edit self, writer: TestClient, slots: [Int], airs: When) {
  ids = slots.map(it => @rows[it].episode.id)
  change = Edit.of(@air_date(@rows[slots[0]].airs), @air_date(airs))
  _ = writer.send(Server.orders.set_air_date(@peru_id, ids[0], ids[1..], change))
  for slot in slots { @rows[slot].airs = airs }
}

// The writer only agrees once they've been asked.
fn Model.move_secret(edit self, writer: TestClient, viewer: TestClient, slot: Slot) {
  (from, to) = (copy @rows[@secret_slot], copy @rows[slot])
  secret = copy writer.send(Server.facts.in_episode(from.episode.id))[0].fact
  change = Edit.of(secret.details(), FactDetails { ..secret.details(), episode_id: to.episode.id })
  before = viewer.send(Server.guide.search(""))
  is_asked = writer.post_call(Server.facts.update(secret.id, change)).status() != 200
  if not @is_out(from) {
    expect viewer.send(Server.guide.search("")).all(card => before.has(card))
  }

  expect is_asked == (slot != @secret_slot and not @is_out(from) and to.has_been_out)
  if is_asked {
    _ = writer.send(Server.facts.update(secret.id, change, is_confirmed: true))
  }

  @secret_slot = slot
}

fn Model.take_step(edit self, writer: TestClient, viewer: TestClient, step: Step) {
  match step {
    :premiere(slot, out_at) => {
      premiere: Premiere = if out_at is some(hour) { :at(@moment(hour)) } else { :unset }
      set_premiere(writer, @rows[slot].episode.id, premiere)
      @rows[slot].out_at = out_at
    }
    :release(slot) => {
      writer.send(Server.premieres.release_now(Seen.of(@rows[slot].episode)))
      @rows[slot].out_at = 0
    }
    :air(slot, airs) => @air(writer, [Int(slot)], airs)
    :air_all_below(slot, airs) => @air(writer, copy @peru[(@peru.find(slot) else never)..], airs)
    :move_last(slot) => {
      writer.send(Server.orders.move(@peru_id, @rows[slot].episode.id, none))
      @peru = @peru.filter(it => it != slot) + [Int(slot)]
    }
    :choose_peru(is_chosen) => {
      viewer.send(Server.checklist.choose_order(if is_chosen { @peru_id } else { "" }))
      @is_in_peru = is_chosen
    }
    :check(slot, is_seen) => {
      is_fair = not is_seen or @is_known(@rows[slot])
      reply = viewer.post_call(Server.checklist.set_seen(@rows[slot].episode.id, is_seen))
      expect reply.status() == if is_fair { 200 } else { 404 }
      if is_fair { @rows[slot].is_seen = is_seen }
    }
    // This names episodes whether or not they're listed, as a page that's behind would.
    :catch_up(last) => {
      named = copy @rows[..last + 1]
      call = Server.checklist.catch_up(named.map(it => it.episode.id))
      if not named.all(it => @is_known(it)) {
        expect viewer.send(call) fails e and e.kind is :not_found
        return
      }

      added = named.filter(it => @is_here(it) and not it.is_seen).map(it => it.episode.id)
      expect viewer.send(call) == added
      for edit row in @rows {
        if added.has(row.episode.id) { row.is_seen = true }
      }
    }
    :next_hour => {
      move_clock(1h)
      @hour += 1
    }
    :retitle(slot) => {
      was = copy @rows[slot].episode
      @rows[slot].episode.title = writer.send(episode_edit(was, title: "{was.title}!")).title
    }
    :move_secret(slot) => @move_secret(writer, viewer, slot)
  }

  for slot in 0..@rows.size {
    if @is_out(@rows[slot]) { @rows[slot].has_been_out = true }
  }
}

fn Model.check_list(self, viewer: TestClient) {
  in_order = if @is_in_peru { @peru.map(it => @rows[it]) } else { @rows }
  known = in_order.filter(it => @is_known(it))
  list = viewer.send(Server.checklist.mine())
  expect list.items
    == known.filter(it => @is_here(it)).map(it => Item { episode: it.episode, is_seen: it.is_seen })
  expect list.awaited == known
    .filter(it => not @is_here(it))
    .map(it => Airing { episode: it.episode, air_date: @air_date(it.airs) })
}

fn Model.check_marks(self, writer: TestClient) {
  marks: List<Stage> = @rows.map(it => {
    if @is_out(it) { :out } else if it.has_been_out { :withdrawn } else { :draft }
  })

  expect writer.send(Server.episodes.list()).map(it => it.stage) == marks
  expect writer.send(Server.episodes.stages()).values() == marks
}

fn compare_with_model(steps: [Step]) {
  play(() => {
    (writer, viewer) = (signed_in("admin"), joined("ann"))
    writer.send(Server.orders.add("Peru"))
    rows = [1, 2, 3, 4].map(number => Row {
      episode: writer.send(
        Server.episodes.one(add_episode(writer, number, "Part", premiere: :unset))
      ),
      out_at: none,
    })

    _ = add_fact(writer, rows[3].episode.id, add_character(writer, "Rusty"), "Is the moon's son.")
    peru_id = copy writer.send(Server.orders.list())[0].order.id
    var model = Model { began: Clock.now(), peru_id, rows }
    opening: List<Step> = [
      :choose_peru(true), :release(0), :premiere(1, 0), :premiere(2, 1), :air(1, :at(2)),
    ]
    for step in opening + steps {
      model.take_step(writer, viewer, step)
      model.check_list(viewer)
      model.check_marks(writer)
    }
  })
}

test "a checklist has just what the model does, as episodes come out and air" (steps: Steps)
    with scenarios {
  set_time_limit(5m)
  compare_with_model(steps)
}

// After any steps, the secret goes from each episode to each, so that no withdrawal goes untried.
test "a secret never moves from a draft to where a viewer might read it unasked" (steps: Steps)
    with scenarios {
  set_time_limit(5m)
  tour: List<Slot> = [3, 0, 0, 1, 1, 2, 2, 3, 1, 0, 2, 0, 3, 2, 1, 3]
  withdrawal: List<Step> = [:check(0, true), :premiere(0, none)]
  compare_with_model(withdrawal + steps + tour.map(slot => Step.move_secret(slot)))
}
