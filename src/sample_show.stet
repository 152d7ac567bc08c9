// Moonbeam Harbor, a cartoon to try the guide with. It has a chain of false beliefs, a false
// unmasking, and a mask behind a mask.
import /share/look { Accessory, Color, Creature }

pub table Part | season: Int | number: Int | title: Str {
  blink        | 1           | 1           | "The Lighthouse Blinks"
  parcel       | 1           | 2           | "Special Delivery"
  soup         | 1           | 3           | "Soup for a Stormy Day"
  kites        | 1           | 4           | "The Great Kite Race"
  fog          | 1           | 5           | "Fog on Toast"
  clock        | 1           | 6           | "Thirteen O'Clock"
  bay          | 2           | 1           | "The Bottom of the Bay"
  ladder       | 2           | 2           | "A Very Long Ladder"
  ball         | 2           | 3           | "The Barnacle Ball"
  dark         | 2           | 4           | "Lights Out"
}

pub const airings: List<(Text, List<Part>)> = [
  ("Brazil", [:parcel, :blink, :clock, :soup, :kites, :fog, :ladder, :bay, :dark, :ball]),
  ("Finland", [:soup, :fog, :bay, :ball, :dark, :blink, :parcel, :kites, :clock, :ladder]),
  ("Japan", [:blink, :ladder, :ball, :parcel, :soup, :clock, :kites, :bay, :fog, :dark]),
]

pub table Who | full_name: Str    | creature: Creature | color: Color | accessory: Accessory {
  pip         | "Pip Thistle"     | :mouse             | :peach       | :cap
  comet       | "Captain Comet"   | :robot             | :sky         | :mask
  juniper     | "Juniper"         | :rabbit            | :bubblegum   | :bow
  rusty       | "Rusty"           | :fox               | :tangerine   | :nothing
  mayor       | "Mayor Marzipan"  | :bear              | :cocoa       | :hat
  midnight    | "Madame Midnight" | :cat               | :midnight    | :mask
  whisper     | "Mister Whisper"  | :person            | :cloud       | :mustache
  hoot        | "Professor Hoot"  | :owl               | :grape       | :glasses
  granny      | "Granny Puddle"   | :frog              | :lime        | :nothing
  bolt        | "Bolt"            | :robot             | :sunshine    | :nothing
}

// A fact of the sample. One that's disproved has a `label` for later ones to name it by.
pub data Beat { part: Part, who: Who, text: Text, label: Text, really: Who?, disproves: List<Text> }

fn beat(
  part: Part,
  who: Who,
  text: Str,
  label: Str = "",
  really: Who? = none,
  disproves: List<Text> = [],
) -> Beat {
  Beat { part, who, text, label, really, disproves }
}

pub const beats: List<Beat> = [
  beat(:blink, :pip, "Delivers the harbor's mail on a bicycle that's much too big."),
  beat(:blink, :pip, "Is terrified of heights.", label: "heights"),
  beat(:blink, :comet, "Swoops down whenever the harbor is in trouble."),
  beat(:blink, :rusty, "Stole the lighthouse's lantern.", label: "stole"),
  beat(:blink, :mayor, "Runs the town, and cuts a ribbon every single day."),

  beat(:parcel, :juniper, "Builds kites out of whatever the tide brings in."),
  beat(:parcel, :bolt, "Washed ashore in a parcel with no address."),
  beat(:parcel, :bolt, "Has no family at all.", label: "alone"),
  beat(:parcel, :hoot, "Keeps the lighthouse, and sleeps through most of it."),

  beat(:soup, :granny, "Makes a seaweed soup that cures hiccups."),
  beat(:soup, :granny, "Has never once left the harbor.", label: "homebody"),
  beat(:soup, :midnight, "Collects anything that glows, and smells faintly of almonds."),

  beat(:kites, :juniper, "Wins the kite race backward, by accident."),
  beat(:kites, :comet, "Hides the famous cape in a kite bag.", label: "cape", really: :juniper),
  beat(:kites, :rusty, "Borrowed the lantern to read by.", label: "borrowed", disproves: ["stole"]),

  beat(:fog, :whisper, "Sells secrets from a rowboat, at two buttons each."),
  beat(:fog, :hoot, "Invented a machine that slices fog."),
  beat(:fog, :mayor, "Isn't afraid of anything.", label: "brave"),

  beat(:clock, :comet, "Rescues Juniper while the whole town watches both.", disproves: ["cape"]),
  beat(:clock, :juniper, "Mends Captain Comet's cape on Tuesdays."),

  beat(:bay, :bolt, "Has forty-one sisters, who live in a shipwreck.", disproves: ["alone"]),
  beat(:bay, :granny, "Sailed the seven seas as a pirate queen.", disproves: ["homebody"]),
  beat(:bay, :whisper, "A gust of wind carries off the false mustache.", really: :midnight),

  beat(:ladder, :pip, "Loves high places, and only pretends to be dizzy.", disproves: ["heights"]),
  beat(:ladder, :comet, "The helmet comes off at the very top of the lighthouse.", really: :pip),

  beat(:ball, :rusty, "Never so much as touched the lantern.", disproves: ["stole", "borrowed"]),
  beat(:ball, :midnight, "Took the lantern, and wears it to the ball as a hat."),

  beat(:dark, :midnight, "The lights come on halfway through a costume change.", really: :mayor),
  beat(:dark, :mayor, "Is so afraid of the dark that no lamp is safe.", disproves: ["brave"]),
]
