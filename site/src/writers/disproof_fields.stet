// The part of the fact form that's about what the fact disproves. This draws it, from what
// backstory.stet, forecast.stet and added_ticks.stet work out.
import editing { Draft }
import /share/story { Fact, Twist }
import /src/facts
import ./added_ticks { AddedTicks }
import ./backstory { Backstory, facts_before }
import ./forecast { Forecast }

pub view DisproofFields(
  edit ticks: Draft<List<Text>>,
  about_id: Text,
  face_id: Text?,
  episode_id: Text,
  saved: read Fact?,
  story_order: List<Text>,
) {
  live loaded = Server.facts.beliefs(about_id, edited_id: saved?.id)
  live arc = @loaded else []
  live earlier_facts = facts_before(@arc, saved?.id, episode_id, story_order)
  live earlier = Backstory(@earlier_facts)
  live twist = Twist { about_id, face_id, ticked: @ticks.value() else [] }
  live forecast = Forecast(@twist, @earlier)

  <CrossedOut reason="A mask has one face" beliefs={@forecast.by_new_face}/>
  <BeliefBoxes
    ticks={edit @ticks}
    offered={offered(@arc, @earlier, @twist.ticked)}
    twist={@twist}
    earlier={@earlier}
    saved_ticks={saved?.disproves else []}
  />
  <CrossedOut
    reason="A tick disproves every earlier unmasking of the same two names"
    beliefs={@forecast.ticked_unmaskings}
  />
  <CrossedOut
    reason="A tick disproves every earlier copy of the same belief"
    beliefs={@forecast.ticked_copies}
  />
  if @loaded is not none { <StrayTicks ticks={edit @ticks} arc={@arc}/> }
}

// A belief that's ticked stays on offer even if it's no longer earlier, so that a disproof is never
// dropped without the writer's knowing.
fn offered(arc: [Fact], earlier: Backstory, ticked: [Text]) -> List<Fact> {
  earlier_ids = Set.of(earlier.facts.map(it => it.id))
  arc.filter(it => earlier_ids.has(it.id) or ticked.has(it.id))
}

view BeliefBoxes(
  edit ticks: Draft<List<Text>>,
  offered: List<Fact>,
  twist: Twist,
  earlier: Backstory,
  saved_ticks: List<Text>,
) {
  var added = AddedTicks()

  // A handler sees `twist` as it was last drawn, which is before the click.
  live current = Twist { ..twist, ticked: @ticks.value() else [] }
  live wanted = @added.wanted(@current, earlier)

  task tick_what_is_wanted {
    restart on @wanted

    if @current.ticked.sorted() != @wanted.sorted() { @ticks.set(@wanted) }
  }

  // Another writer may save a tick that this form had only added.
  task keep_saved_ticks {
    restart on saved_ticks

    for id in saved_ticks { @added.hand_over(id) }
  }

  if offered.is_empty() { return }

  <fieldset name="disproves" class="beliefs">
    <legend>"Does it disprove an earlier belief?"</legend>
    for belief in offered {
      <label>
        <input
          type="checkbox"
          value={belief.id}
          checked={edit @ticks}
          on.change={
            @added.hand_over(belief.id)
            if checked { @added.follow(belief.id, @current, earlier) }
          }
        />
        <span><Quote belief={belief}/></span>
      </label>
    }
  </fieldset>
}

// These ticks are left over from when the fact was about someone else, and have no box.
view StrayTicks(edit ticks: Draft<List<Text>>, arc: List<Fact>) {
  live ticked = @ticks.value() else []
  live kept = @ticked.filter(id => arc.any(it => it.id == id))

  if @kept.size == @ticked.size { return }

  <div class="alert warning">
    <p>"This still disproves a belief that isn't about this character."</p>
    <button type="button" on.click={@ticks.set(@kept)}>"Let that belief stand"</button>
  </div>
}

// These needn't be ticked, and a saved tick would hold both facts in place.
view CrossedOut(reason: Str, beliefs: List<Fact>) {
  if beliefs.is_empty() { return }

  <div class="alert replaced" role="status">
    <div>
      <p>"{reason}, so this will cross out:"</p>
      <ul>
        for belief in beliefs { <li><Quote belief={belief}/></li> }
      </ul>
    </div>
  </div>
}

view Quote(belief: Fact) {
  <span class="episode-code">{belief.episode.code()}</span>
  if belief.really is some(face) {
    " {belief.about.name} is really {face.name}: “{belief.text}”"
  } else {
    " {belief.text}"
  }
}
