// What the writers enter. A form shows the message that follows each `where`.
import unicode
import ./look { Look, plain_look }

pub type Season = Int where 1 <= it <= 99, "Enter a season from 1 to 99."
pub type EpisodeNumber = Int where 1 <= it <= 9_999, "Enter a number from 1 to 9,999."

pub type Title = Text
  where not it.is_blank() and it.char_count() <= 80, "Enter a title of up to 80 characters."

pub data EpisodeDetails { season: Season, number: EpisodeNumber, title: Title }

// All that a viewer may know of an episode before they've seen it.
pub data Episode { key id: Text, season: Season, number: EpisodeNumber, title: Title }

pub fn Episode.code(self) -> Text { "S{@season} E{@number}" }

pub fn Episode.details(self) -> EpisodeDetails {
  EpisodeDetails { season: @season, number: @number, title: @title }
}

pub type CharacterName = Text
  where not it.is_blank() and it.char_count() <= 60, "Enter a name of up to 60 characters."

pub data CharacterDetails { name: CharacterName, look: Look = plain_look }

// One name that someone goes by. A hero and their secret identity are two characters.
pub data Character { key id: Text, name: CharacterName, look: Look }

pub fn Character.details(self) -> CharacterDetails { CharacterDetails { name: @name, look: @look } }

pub type FactText = Text
  where not it.is_blank() and it.char_count() <= 400, "Say what we learn, in up to 400 characters."

pub data FactDetails {
  episode_id: Text,
  character_id: Text?,
  text: FactText,
  really_id: Text? = none,
  disproves: List<Text> = [],
}

// If `really` is there, this fact shows that `about` is that character in disguise. Only writers
// are sent one, since `disproves` would tell a viewer of beliefs that they haven't come across.
// That list has just what the writer ticked, and disproofs.stet works out what else is disproved.
pub data Fact {
  key id: Text,
  episode: Episode,
  about: Character,
  text: FactText,
  really: Character? = none,
  disproves: List<Text> = [],
}

pub fn Fact.names(self, character_id: Str) -> Bool {
  @about.id == character_id or (@really is some(other) and other.id == character_id)
}

// What a fact shares with its repeats, which are disproved along with it. For a plain fact that's
// its character and wording, so its repeats are just the copies that share its line in an entry
// (src/copies.stet). For an unmasking it's the two names, in any words and either way round.
pub type Topic = pair(Text, Text) | belief(Text, Text)

pub fn Fact.topic(self) -> Topic {
  face = @really else return :belief(@about.id, unicode.name_key(@text))
  if @about.id < face.id { :pair(@about.id, face.id) } else { :pair(face.id, @about.id) }
}

// All that decides what a fact corrects, whether it's saved or still being typed. If it's an
// unmasking, `face_id` is whom it shows.
pub data Twist { about_id: Text, face_id: Text?, ticked: List<Text> }

pub fn Fact.twist(self) -> Twist {
  Twist { about_id: @about.id, face_id: @really?.id, ticked: @disproves }
}

// Whether this ticks or replaces the earlier fact itself, and not just a repeat of it.
pub fn Twist.corrects(self, earlier: Fact) -> Bool { @ticked.has(earlier.id) or @replaces(earlier) }

// A mask has one face, so an unmasking disproves each earlier one that showed another. This is
// never saved, so it follows the facts as they change.
fn Twist.replaces(self, earlier: Fact) -> Bool {
  @face_id is some(face_id)
    and earlier.really is some(face)
    and earlier.about.id == @about_id
    and face.id != face_id
}

pub fn Fact.details(self) -> FactDetails {
  FactDetails {
    episode_id: @episode.id,
    character_id: @about.id,
    text: @text,
    really_id: @really?.id,
    disproves: @disproves,
  }
}

pub type OrderName = Text
  where not it.is_blank() and it.char_count() <= 40, "Enter a name of up to 40 characters."

pub data OrderDetails { name: OrderName }

// An airing order, which is named for a country or a channel.
pub data Order { key id: Text, name: OrderName }

pub fn Order.details(self) -> OrderDetails { OrderDetails { name: @name } }
