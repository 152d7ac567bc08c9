// What the writers enter. A form shows the message that follows each `where`.

pub type Season = Int where 1 <= it <= 99, "Enter a season from 1 to 99."
pub type EpisodeNumber = Int where 1 <= it <= 9_999, "Enter a number from 1 to 9,999."

pub type Title = Text
  where not it.is_blank() and it.char_count() <= 80, "Enter a title of up to 80 characters."

pub data EpisodeDetails { season: Season, number: EpisodeNumber, title: Title }

// All that a viewer may know of an episode before they've seen it.
pub data Episode { key id: Text, season: Season, number: EpisodeNumber, title: Title }

pub fn Episode.code(self) -> Text { "S{@season} E{@number}" }

pub fn Episode.details(self) -> EpisodeDetails {
  EpisodeDetails { season: @season, number: @number, title: @title }
}
