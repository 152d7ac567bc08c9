// What the server saves, and the rules that it follows. Rows are held in memory, and each change is
// synced to a log on disk before the reply is sent.
part valid_story
part proofs/state

import codec
import sha256
import unicode
import server/members
import server/private_rows { Private }
import server/saved_state
import server/store
import ./continuity { SavedFact }
import ./roles { Role }
import /share/look { Look }
import /share/schedule { AirDate, Premiere, Stage }
import /share/story { Character, CharacterName, Episode, EpisodeNumber, OrderName, Season, Title }

// A form shows the message that follows each `where`.
pub type UserName = Text
  where not it.is_blank() and it.char_count() <= 100, "Enter a name of up to 100 characters."

// The defaults are for rows that an earlier release saved. A new row has to name its premiere.
pub data SavedEpisode {
  season: Season,
  number: EpisodeNumber,
  title: Title,
  premiere: Premiere = :already_out,
  was_out: Bool = false,  // under a premiere that has since been changed
}

pub fn SavedEpisode.stage(self, now: Moment) -> Stage {
  if @premiere.is_out(now) { :out } else if @was_out { :withdrawn } else { :draft }
}

pub fn SavedEpisode.shown(self, id: Str) -> Episode {
  Episode { id, season: @season, number: @number, title: @title }
}

pub data EpisodeIndexes { place: store.Index<(Int, Int)> }

pub EpisodeIndexes is store.Indexes<Text, SavedEpisode> {
  fn add_keys(edit self, _id: Text, episode: SavedEpisode) {
    @place.add_unique((episode.season, episode.number))
  }
}

pub data SavedCharacter { name: CharacterName, look: Look }

pub fn SavedCharacter.shown(self, id: Str) -> Character {
  Character { id, name: @name, look: @look }
}

// All that one episode reveals, in the order that it was written.
pub data Script { facts: List<SavedFact> }

// `episode_ids` may leave out newer episodes, and may still have deleted ones. So may `air_dates`.
pub data SavedOrder {
  name: OrderName,
  episode_ids: List<Text> = [],
  air_dates: Map<Text, AirDate> = Map(),  // by episode id
}

// `seen` may still have an episode that has been deleted, whose id is never used again. `order_id`
// is "" for the story's order.
pub data Checklist { seen: Set<Text> = Set(), order_id: Text = "" }

pub type State {
  pub names: store.Table<Text, UserName> = store.Table(),  // by user id
  pub episodes: store.Table<Text, SavedEpisode, store.InMemory, EpisodeIndexes> = store.Table(),
  pub characters: store.Table<Text, SavedCharacter> = store.Table(),
  pub orders: store.Table<Text, SavedOrder> = store.Table(),

  // By episode id. A script's owner is its episode, and main.stet lists what may look inside.
  pub scripts: store.Table<Text, Private<Script>> = store.Table(),
  pub checklists: store.Table<Text, Private<Checklist>> = store.Table(),  // by user id
}

pub State is store.Tables

pub const database = saved_state.Database<State>.new()

// Users sign in with an email address that they've shown is theirs. Their session is in a cookie.
pub const store_options: saved_state.Options = saved_state.Options {
  members: members.Options {
    token_transport: :cookie,
    names: :confirmed_emails,
    // So that an admin who leaves can be removed by another. Any admin can then demote or disable
    // the rest, so say that in your README.
    top_role: Role.admin.rank(),
  },
}

pub State is saved_state.Stored {
  keeps_members = true
  keeps_jobs = true
  staff_role = Role.writer.rank()  // The lowest rank for an export that takes `Staff`.

  // This runs after every change. If a rule is broken, nothing is saved.
  fn rules(before: State, after: State, edit tx: saved_state.Tx) {
    State { names, episodes, characters: _, orders, scripts: _, checklists } = after

    only_own_name = names.all_changes(before.names, (member_id, _, _) => member_id == tx.user_id)
    tx.guard_rule(
      "only an admin can set someone else's name",
      only_own_name or tx.role >= Role.admin.rank(),
    )

    only_own_checklist = checklists.all_changes(before.checklists, (user_id, _, row) => {
      user_id == tx.user_id and (row is none or row?.owner == tx.user_id)
    })

    kept_checklists = tx.keeps_rule("only its viewer changes a checklist", only_own_checklist)
    proved require kept_checklists

    by_writer = tx.role >= Role.writer.rank()
      or (after.has_same_story(before) and orders.all_changes(before.orders, (_, _, _) => false))
    kept_story = tx.keeps_rule("only writers change the story or how it airs", by_writer)
    proved require kept_story

    keeps_its_past = episodes.all_changes(before.episodes, (_, was, row) => {
      was is none or was?.stage(tx.now) == :draft or row?.stage(tx.now) != :draft
    })

    tx.guard_rule("an episode that has been out is never a plain draft again", keeps_its_past)

    // This isn't an invariant, since a show may have been saved with two alike.
    has_own_name = orders.all_new_values(
      before.orders,
      it => it.name,
      name => {
        name_key = unicode.name_key(name)
        orders.all().values().count(it => unicode.name_key(it.name) == name_key) == 1
      },
    )

    tx.guard_rule("no airing order is given another's name", has_own_name)

    if not tx.skips_proof {
      proved require if before.is_valid() { after.is_valid() }
    }
  }

  // A release also tests these on the rows that it starts with.
  fn invariants(before: State, after: State, edit checks: saved_state.Checks) {
    if not after.has_same_story(before) {
      checks.guard_rule("no two episodes have the same number", after.has_no_shared_number())
      checks.guard_rule("every fact belongs to an episode that exists", after.has_no_stray_script())
      facts = after.every_fact()
      checks.guard_rule("no fact is saved twice", Set.of(facts.map(it => it.id)).size == facts.size)
      checks.guard_rule("every fact is about characters who exist", after.has_whole_cast(facts))
      checks.guard_rule(
        "a fact only disproves an earlier belief about the same character",
        after.has_continuity(),
      )
    }

    proved require if before.is_valid() and checks.have_passed() { after.is_valid() }
  }
}

fn State.has_same_story(self, before: State) -> Bool {
  @episodes.all_changes(before.episodes, (_, _, _) => false)
    and @characters.all_changes(before.characters, (_, _, _) => false)
    and @scripts.all_changes(before.scripts, (_, _, _) => false)
}

// The index sees to this too, but a proof can't tell that.
fn State.has_no_shared_number(self) -> Bool {
  claim if result { @has_unique_numbers() }

  rows = @episodes.all().to_list()
  holders = Map.of(rows, ((id, episode)) => ((episode.season, episode.number), id))
  rows.all(((id, episode)) => holders.get((episode.season, episode.number)) == id)
}

fn State.has_no_stray_script(self) -> Bool {
  claim result == @has_every_episode()

  @scripts.all()
    .keys()
    .all(id => @episodes.has(id) and @scripts.read(id, it => it.owner == id) == true)
}

fn State.every_fact(self) -> List<SavedFact> {
  claim every id: Text {
    every it in @saved_script(id) { result.has(it) }
  }

  ids = @scripts.all().keys()
  prove every id: Text { ids.has(id) or @saved_script(id).is_empty() }
  @facts_in(ids)
}

fn State.has_whole_cast(self, facts: [SavedFact]) -> Bool {
  claim result == every it in facts { @has_cast_of(it) }

  facts.all(
    it => @characters.has(it.character_id)
      and if it.really_id is some(id) { @characters.has(id) } else { true }
  )
}

pub fn State.has_continuity(self) -> Bool {
  claim if @is_whole() { result == @only_looks_back() }

  ids = @episodes_in_order()
  facts = @facts_in(ids)
  prove if @is_whole() { continuity.all_look_back(facts) == @only_looks_back() } by {
    reading_in_order(self, ids)
  }

  continuity.holds(facts)
}

fn State.episodes_in_order(self) -> List<Text> {
  claim if @has_unique_numbers() { @is_story_order(result) }

  // A proof can't tell that a walk by the index gives each episode just once.
  rows = @episodes.all().to_list().sorted_by(row => (row.1.season, row.1.number))
  ids = rows.map(row => row.0)
  prove every row in rows { @episodes.row(row.0) == row.1 }
  prove every b in 0..ids.size {
    every a in 0..b { ids[a] != ids[b] }
  }

  prove every b in 0..ids.size {
    every a in 0..b { not @is_earlier(ids[b], ids[a]) }
  }

  ids
}

fn State.facts_in(self, episode_ids: [Text]) -> List<SavedFact> {
  claim result == @scripts_of(episode_ids)

  episode_ids.flat_map(id => @open_script(id))
}

// This doesn't ask who wants to know, so main.stet lists its callers.
pub fn State.open_script(self, episode_id: Str) -> List<SavedFact> {
  claim result == @saved_script(episode_id)

  stored = @scripts.get(episode_id) else return []
  stored.read(private_rows.read_as(episode_id))?.facts else []
}

// The store's own ids begin with a counter, whose gaps would tell a viewer how much is hidden.
pub fn new_id(edit tx: saved_state.Tx) -> Text { codec.hex(sha256.sha256(tx.new_id())[..12]) }
