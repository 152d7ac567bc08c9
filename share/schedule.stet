// When an episode comes out.

// `already_out` is for an episode whose premiere was never recorded, such as the sample's.
pub type Premiere = unset | at(Moment) | already_out

// An episode that isn't out is a draft.
pub fn Premiere.is_out(self, now: Moment) -> Bool {
  match self {
    :unset => false
    :at(moment) => moment <= now
    :already_out => true
  }
}

expect Premiere.at(Moment.epoch()).is_out(Moment.epoch())
expect not Premiere.at(Moment.epoch() + 1ms).is_out(Moment.epoch())
