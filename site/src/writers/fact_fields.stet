// The fields of a fact. `saved` is none for one that hasn't been saved yet.
import editing { Draft }
import text_search
import widgets/combobox { Option }
import /share/story { Character, Fact, FactDetails, Twist }
import /share/ties { Ties }
import /src/cast
import /src/episodes
import /src/facts

pub view FactFields(edit draft: Draft<FactDetails>, saved: read Fact?) {
  live loaded_episodes = Server.episodes.list()
  live loaded_cast = Server.cast.list()

  rows = @loaded_episodes else return
  characters = @loaded_cast else return

  <div class="columns fact-subject">
    <CharacterField label="About" value={edit @draft.character_id} characters={characters}/>
    <label>
      "Revealed in"
      <select value={edit @draft.episode_id} required>
        <option value="">"Choose an episode"</option>
        for row in rows key row.id {
          <option value={row.id}>
            "{row.code}{if row.stage is :out { "" } else { " ({row.stage.name})" }} · {row.title}"
          </option>
        }
      </select>
    </label>
  </div>
  <div>
    <label>"What we learn" <textarea value={edit @draft.text} required></textarea></label>
    <small class="muted">"Write it for someone who has seen only this episode."</small>
  </div>
  <div>
    <CharacterField label="Unmasked as" value={edit @draft.really_id} characters={characters}/>
    <small class="muted">
      "Leave this blank unless the fact shows that two characters are one."
    </small>
  </div>
  <DisproofFields draft={edit @draft} saved={saved} story_order={rows.map(row => row.id)}/>
}

view CharacterField(label: Str, edit value: Draft<Text?>, characters: List<Character>) {
  var typed = ""
  live options = characters.map(it => Option { value: it.id, label: it.name })

  <div>
    <label>
      {label}
      <combobox.SelectField
        value={edit @value}
        options={@options.filter(it => text_search.contains(it.label, @typed))}
        saved={@options.first_where(it => it.value == chosen_id(@value))}
        aria-label={label}
        placeholder="Type a name"
        on.search={@typed = value}
      />
    </label>
  </div>
}

fn chosen_id(part: Draft<Text?>) -> Text { (part.value() else none) else "" }

// Offers the character's earlier facts. One that's ticked stays here even if it's no longer on
// offer, so that a disproof is never dropped without the writer's knowing.
view DisproofFields(edit draft: Draft<FactDetails>, saved: read Fact?, story_order: List<Text>) {
  live ticked = @draft.disproves.value() else []
  live character_id = chosen_id(@draft.character_id)
  live face_id = @draft.really_id.value() else none
  live arc = Server.facts.beliefs(@character_id, edited_id: saved?.id)
  live known = @arc else []
  live earlier = facts_before(@known, saved?.id, @draft.episode_id.text(), story_order)
  live earlier_ids = @earlier.map(it => it.id)
  live offered = @known.filter(it => @earlier_ids.has(it.id) or @ticked.has(it.id))
  live strays = @ticked.filter(id => not @known.any(it => it.id == id))
  live twist = Twist { about_id: @character_id, face_id: @face_id, ticked: @ticked }
  live ties = Ties(@earlier)
  live replaced = @ties.crossed_out_by(Twist { ..@twist, ticked: [] }, @earlier)
  live replaced_ids = Set.of(@replaced.map(it => it.id))
  live by_ticks = @ties.crossed_out_by(@twist, @earlier).filter(it => not @replaced_ids.has(it.id))

  // The boxes that the form has ticked, and the writer hasn't touched since. Each is only ticked
  // while one of the writer's own calls for it.
  var added = Set<Text>()
  live own = @ticked.filter(id => not @added.has(id))
  live wanted = @own + called_for(@own).filter(id => @added.has(id))
  live saved_ticks = saved?.disproves else []

  // What a belief repeats or had replaced is usually false too, and a viewer may see only that.
  fn called_for(ids: [Text]) -> List<Text> {
    disproved = ids.filter_map(id => @earlier_ids.find(id))
    @ties.called_for(Twist { ..@twist, ticked: @own }, @earlier, disproved).map(it => it.id)
  }

  fn note_click(id: Text, is_ticked: Bool) {
    @added.swap_remove(id)
    if is_ticked {
      @added.extend(called_for([id]).filter(it => not @ticked.has(it)))
    }
  }

  task tick_what_is_wanted {
    restart on @wanted

    if @ticked.sorted() != @wanted.sorted() { @draft.disproves.set(@wanted) }
  }

  // Another writer may save a tick that this form had only added.
  task keep_saved_ticks {
    restart on @saved_ticks

    for id in @saved_ticks { @added.swap_remove(id) }
  }

  <CrossedOut reason="A mask has one face" beliefs={@replaced}/>
  if not @offered.is_empty() {
    <fieldset name="disproves" class="beliefs">
      <legend>"Does it disprove an earlier belief?"</legend>
      for belief in @offered {
        <label>
          <input
            type="checkbox"
            value={belief.id}
            checked={edit @draft.disproves}
            on.change={note_click(belief.id, checked)}
          />
          <span><Quote belief={belief}/></span>
        </label>
      }
    </fieldset>
  }
  <CrossedOut
    reason="A tick disproves every earlier unmasking of the same two names"
    beliefs={@by_ticks.filter(it => it.really is not none)}
  />
  <CrossedOut
    reason="A tick disproves every earlier copy of the same belief"
    beliefs={copies_among(@by_ticks)}
  />
  if @arc is not none and not @strays.is_empty() {
    <div class="alert warning">
      <p>"This still disproves a belief that isn't about this character."</p>
      <button
        type="button"
        on.click={@draft.disproves.set(@ticked.filter(id => not @strays.has(id)))}
      >
        "Let that belief stand"
      </button>
    </div>
  }
}

// These needn't be ticked, and a saved tick would hold both facts in place.
view CrossedOut(reason: Str, beliefs: List<Fact>) {
  if beliefs.is_empty() { return }

  <div class="alert replaced" role="status">
    <div>
      <p>"{reason}, so this will cross out:"</p>
      <ul>
        for belief in beliefs { <li><Quote belief={belief}/></li> }
      </ul>
    </div>
  </div>
}

// A plain belief that's only told once needs no more than its tick.
fn copies_among(beliefs: [Fact]) -> List<Fact> {
  groups = beliefs.filter(it => it.really is none).group_by(it => it.topic())
  groups.values().filter(it => it.size > 1).flat_map(it => it)
}

view Quote(belief: Fact) {
  <span class="episode-code">{belief.episode.code()}</span>
  if belief.really is some(face) {
    " {belief.about.name} is really {face.name}: “{belief.text}”"
  } else {
    " {belief.text}"
  }
}

// The facts in `arc` that would come before this one. A fact that's new to an episode
// goes at its end.
fn facts_before(arc: [Fact], fact_id: Text?, episode_id: Str, story_order: [Text]) -> List<Fact> {
  position = story_order.find_where(id => id == episode_id) else return []
  end = arc.find_where(it => fact_id == some(it.id) and it.episode.id == episode_id) else arc.size
  arc[..end].filter(it => fact_id != some(it.id) and story_order[..position + 1].has(it.episode.id))
}
