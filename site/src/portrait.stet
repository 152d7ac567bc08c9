// Draws a character's face from its look, on a square that's 100 units wide.
import /share/look { Accessory, Creature, Look }

const ink: Literal = "#2b2150"
const cream: Literal = "#fff8ec"
const pink: Literal = "#ffb8cc"
const gold: Literal = "#ffc933"
const red: Literal = "#ee4b5e"

// A name always stands beside a portrait, so screen readers skip it.
pub view Portrait(look: Look) {
  <svg
    class="portrait"
    viewBox="0 0 100 100"
    aria-hidden="true"
    style.background-color={look.color.backdrop}
  >
    <g
      fill={look.color.fill}
      stroke={ink}
      stroke-width="2.5"
      stroke-linejoin="round"
      stroke-linecap="round"
    >
      <path d="M26 106Q26 80 50 80T74 106Z"/>
      <g class="creature-{look.creature.name}"><Head creature={look.creature}/></g>
      if look.creature is not :owl | :robot | :frog { <path d="M43 71Q50 77 57 71" fill="none"/> }
      <g class="accessory-{look.accessory.name}"><Worn accessory={look.accessory}/></g>
      <Eye x={39}/>
      <Eye x={61}/>
    </g>
  </svg>
}

view Eye(x: Int) {
  <circle cx={x} cy="54" r="5.6" fill="white" stroke="none"/>
  <circle cx={x} cy="54.5" r="3.5" fill={ink} stroke="none"/>
  <circle cx={x + 1} cy="53" r="1.2" fill="white" stroke="none"/>
}

view RoundFace() { <ellipse cx="50" cy="57" rx="29" ry="26"/> }

view Nose(color: Literal) {
  <path d="M46.5 64h7L50 68Z" fill={color} stroke-width="2"/>
}

view Whiskers() {
  <path d="M27 64L14 62M28 69L16 72M73 64L86 62M72 69L84 72" stroke-width="1.8"/>
}

view Head(creature: Creature) {
  match creature {
    :cat => {
      <path d="M23 48L23 20L45 33ZM77 48L77 20L55 33Z"/>
      <RoundFace/>
      <Nose color={pink}/>
      <Whiskers/>
    }
    :fox => {
      <path d="M23 48L19 14L46 33ZM77 48L81 14L54 33Z"/>
      <path d="M13 62Q24 31 50 31T87 62Q70 84 50 84T13 62Z"/>
      <path d="M13 62Q36 58 50 68Q64 58 87 62Q70 84 50 84T13 62Z" fill={cream}/>
      <Nose color={ink}/>
    }
    :bear => {
      <circle cx="27" cy="35" r="10"/>
      <circle cx="73" cy="35" r="10"/>
      <RoundFace/>
      <ellipse cx="50" cy="70" rx="13" ry="10" fill={cream} stroke="none"/>
      <Nose color={ink}/>
    }
    :rabbit => {
      <path d="M33 38Q22 6 34 6T47 34ZM67 38Q78 6 66 6T53 34Z"/>
      <RoundFace/>
      <Nose color={pink}/>
      <path d="M47 74v5h6v-5" fill="white" stroke-width="1.6"/>
    }
    :mouse => {
      for x in [24, 76] {
        <circle cx={x} cy="33" r="15"/>
        <circle cx={x} cy="33" r="9" fill={pink} stroke="none"/>
      }
      <RoundFace/>
      <Nose color={pink}/>
      <Whiskers/>
    }
    :owl => {
      <path d="M21 57Q20 42 21 24L36 33Q50 29 64 33L79 24Q80 42 79 57Q78 83 50 83T21 57Z"/>
      for x in [39, 61] {
        <circle cx={x} cy="55" r="12.5" fill={cream} stroke="none"/>
      }
      <path d="M44 64h12L50 75Z" fill={gold}/>
    }
    :frog => {
      <path d="M26 50Q25 37 37 37Q46 37 50 43Q54 37 63 37Q75 37 74 50Q85 56 85 66Q84 84 50 84T15 66Q15 56 26 50Z"/>
      <path d="M30 68Q50 81 70 68" fill="none"/>
    }
    :robot => {
      <path d="M50 32V20M15 50h70v16H15Z"/>
      <circle cx="50" cy="17" r="4.5" fill={red}/>
      <rect x="22" y="32" width="56" height="50" rx="11"/>
      <path d="M38 68h24v7H38ZM46 68v7M54 68v7" fill={cream} stroke-width="2"/>
    }
    :person => {
      for x in [21, 79] { <circle cx={x} cy="59" r="5.5"/> }
      <RoundFace/>
      <path d="M21 54Q17 24 50 25T79 54Q73 44 64 38Q48 48 29 43Z" fill={ink}/>
      <path d="M48 64Q50 66 52 64" fill="none"/>
    }
  }
}

view Worn(accessory: Accessory) {
  match accessory {
    :nothing => {}
    :mask => <path
      d="M17 42Q36 44 50 47Q64 44 83 42Q80 64 62 64Q55 64 50 59Q45 64 38 64Q20 64 17 42Z"
      fill={ink}
    />
    :glasses => {
      for x in [39, 61] {
        <circle cx={x} cy="54" r="9.5" fill="white" fill-opacity="0.45"/>
      }
      <path d="M29 53L22 50M71 53L78 50"/>
    }
    :hat => {
      <path d="M36 33L34 10H66L64 33ZM27 33H73V36H27Z" fill={ink}/>
      <path d="M36 25H64V30H36Z" fill={red} stroke="none"/>
    }
    :cap => <path d="M31 39Q31 21 50 21T69 35Q80 35 84 41Q56 37 31 39Z" fill={red}/>
    :bow => {
      <path d="M50 33L35 24V42ZM50 33L65 24V42Z" fill={red}/>
      <circle cx="50" cy="33" r="4" fill={red}/>
    }
    :crown => <path d="M36 35L33 16L43 24L50 12L57 24L67 16L64 35Z" fill={gold}/>
    :mustache => <path
      d="M50 68Q42 64 37 69Q33 72 30 68Q33 79 50 71Q67 79 70 68Q67 72 63 69Q58 64 50 68Z"
      fill={ink}
    />
  }
}
