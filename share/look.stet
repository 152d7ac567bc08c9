// The parts that a character's portrait is put together from.

pub type Creature = cat | fox | bear | rabbit | mouse | owl | frog | robot | person

pub table Color | fill: Literal | backdrop: Literal {
  tangerine     | "#ff9f45"     | "#ffe7cc"
  sunshine      | "#ffd84d"     | "#fff4c4"
  lime          | "#9bd85a"     | "#e4f6cf"
  mint          | "#62d9b8"     | "#d3f6ec"
  sky           | "#6cc0ff"     | "#d7eeff"
  midnight      | "#7480d8"     | "#d9dcf7"
  grape         | "#b893f5"     | "#ebe0ff"
  bubblegum     | "#ff9cc6"     | "#ffe1ee"
  cherry        | "#f56a66"     | "#ffdcd8"
  peach         | "#ffc9a3"     | "#ffeede"
  cocoa         | "#b98259"     | "#f1e0d0"
  cloud         | "#c9cedd"     | "#e9ecf5"
}

pub type Accessory = nothing | mask | glasses | hat | cap | bow | crown | mustache

pub data Look { creature: Creature, color: Color, accessory: Accessory }

pub const plain_look = Look { creature: :cat, color: :tangerine, accessory: :nothing }
