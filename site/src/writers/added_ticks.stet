// Whose tick is whose. What a belief repeats or had disproved is usually false too, and a viewer
// may see only that, so the form ticks those along with it.
import /share/story { Twist }
import ./backstory { Backstory }

// The boxes that the form has ticked, and the writer hasn't touched since. Every other tick is the
// writer's own.
pub type AddedTicks { ids: Set<Text> = Set() }

pub fn AddedTicks.new() -> AddedTicks { AddedTicks {} }

// The boxes that should be ticked now: the writer's own, and the added ones that those call for.
pub fn AddedTicks.wanted(self, twist: Twist, earlier: Backstory) -> List<Text> {
  own = @own(twist)
  own + @called_for(own, twist, earlier).filter(id => @ids.has(id))
}

// Adds what a box calls for, once the writer has ticked it.
pub fn AddedTicks.follow(edit self, id: Text, twist: Twist, earlier: Backstory) {
  called_for = @called_for([id], twist, earlier)
  @ids.extend(called_for.filter(it => not twist.ticked.has(it)))
}

// Leaves this box to the writer from now on.
pub fn AddedTicks.hand_over(edit self, id: Text) { @ids.swap_remove(id) }

fn AddedTicks.own(self, twist: Twist) -> List<Text> { twist.ticked.filter(id => not @ids.has(id)) }

fn AddedTicks.called_for(self, ids: [Text], twist: Twist, earlier: Backstory) -> List<Text> {
  Backstory { facts, ties } = earlier
  starts = ids.filter_map(id => facts.find_where(it => it.id == id))
  ties.called_for(Twist { ..twist, ticked: @own(twist) }, facts, starts).map(it => it.id)
}
