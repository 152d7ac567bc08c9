// When an episode comes out, and when it airs in one country.
import ./story { Episode }

// `already_out` is for an episode whose premiere was never recorded, such as the sample's.
pub type Premiere = unset | at(Moment) | already_out

// An episode that isn't out is a draft.
pub fn Premiere.is_out(self, now: Moment) -> Bool {
  match self {
    :unset => false
    :at(moment) => moment <= now
    :already_out => true
  }
}

expect Premiere.at(Moment.epoch()).is_out(Moment.epoch())
expect not Premiere.at(Moment.epoch() + 1ms).is_out(Moment.epoch())

// A withdrawn episode is a draft that has been out, so viewers may have kept it.
pub type Stage = draft | withdrawn | out

pub type AirDate = with_premiere | at(Moment) | not_scheduled

pub data Airing { episode: Episode, air_date: AirDate }

// This only speaks of an episode that's out, since no air date lets a draft out.
pub fn AirDate.has_come(self, now: Moment) -> Bool {
  match self {
    :with_premiere => true
    :at(moment) => moment <= now
    :not_scheduled => false
  }
}
