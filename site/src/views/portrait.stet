// The villagers' faces.
import ../scene/scenery { ink }
import ../story/villagers { Villager }

pub table Mood | mouth: Literal     | brows: Literal {
  calm         | "M28 43q4 1.5 8 0" | "M23 27h6M35 27h6"
  glad         | "M26 41q6 7 12 0"  | "M23 27q3-2 6-1M35 26q3-1 6 1"
  sorry        | "M28 44q4-3 8 0"   | "M23 28l6-2.5M35 25.5l6 2.5"
  cross        | "M27 44q5-3 10 0"  | "M23 25.5l6 3M35 28.5l6-3"
}

data Colors { skin: Literal, hair: Literal, coat: Literal, wall: Literal }

table colors(villager: Villager) -> Colors {
  :desmond      => Colors { skin: "#f3cfae", hair: "#6b4a2f", coat: "#a8604a", wall: "#cde8f0" }
  :vicar        => Colors { skin: "#96633f", hair: "#241c18", coat: "#33303a", wall: "#e4d7f0" }
  :major        => Colors { skin: "#f0b9a0", hair: "#e9e5dc", coat: "#6c7444", wall: "#f6dfa4" }
  :postmistress => Colors { skin: "#f7dcc4", hair: "#b7a6d4", coat: "#d9483b", wall: "#dcebc4" }
  :doctor       => Colors { skin: "#c98f62", hair: "#241c18", coat: "#fffaf0", wall: "#a9d6d2" }
  :constable    => Colors { skin: "#f3cfae", hair: "#8a5a34", coat: "#27385c", wall: "#f8d9c4" }
  :lady         => Colors { skin: "#f9e3d0", hair: "#cfcac2", coat: "#7b5ea7", wall: "#fbe0ea" }
  :kevin        => Colors { skin: "#f7dcc4", hair: "#dd7a2c", coat: "#3f7fbf", wall: "#f3ecb4" }
  :librarian    => Colors { skin: "#e6b98f", hair: "#4a3024", coat: "#c99a2e", wall: "#cfdcf2" }
  :landlady     => Colors { skin: "#f0c19c", hair: "#f2cf5b", coat: "#c4387e", wall: "#bfe0cf" }
  :beekeeper    => Colors { skin: "#ecc79a", hair: "#55504c", coat: "#f4efe0", wall: "#9fc98a" }
}

// A name always goes with it, so screen readers skip it.
pub view Portrait(villager: Villager, mood: Mood = :calm) {
  Colors { skin, hair, coat, wall } = colors(villager)

  <svg class="portrait" viewBox="0 0 64 64" aria-hidden="true" data-mood={mood.name}>
    <rect width="64" height="64" fill={wall}/>
    <g fill={hair}><BackHair villager={villager}/></g>
    <path d="M8 64Q10 50 32 50T56 64Z" fill={coat}/>
    <path d="M27 44H37V52Q32 56 27 52Z" fill={skin}/>
    <ellipse cx="32" cy="35" rx="16.5" ry="3.5" fill={skin}/>
    <ellipse cx="32" cy="33" rx="14" ry="16" fill={skin}/>
    <path d="M23 39h.1M41 39h.1" stroke="#e2554a40" stroke-width="6" stroke-linecap="round"/>
    <g fill="none" stroke={ink} stroke-linecap="round">
      <path d="M26 32v.6M38 32v.6" stroke-width="3"/>
      <path d="M32 34q2.5 4-.5 4" stroke-opacity="0.4"/>
      <path d={mood.brows} stroke-width="1.3"/>
      <path d={mood.mouth} stroke-width="1.6"/>
    </g>
    <g fill={hair}><Features villager={villager}/></g>
  </svg>
}

view BackHair(villager: Villager) {
  match villager {
    :vicar => <circle cx="32" cy="27" r="20"/>
    :doctor => <path d="M15 54V30a17 17 0 0 1 34 0V54Z"/>
    :librarian => <circle cx="32" cy="12" r="7"/>
    :landlady => <path d="M14 46Q8 28 17 18Q18 2 32 2T47 18Q56 28 50 46Z"/>
    :lady => <ellipse cx="32" cy="31" rx="19" ry="11"/>
    else => {}
  }
}

view Features(villager: Villager) {
  match villager {
    :desmond => {
      <path d="M16 44V30a16 17 0 0 1 32 0V44l-4-2V24H20V42Z"/>
      <path
        d="M20 19a5 5 0 1 0 0-.1ZM34 19a5 5 0 1 0 0-.1Z"
        fill="#cde8f0"
        stroke={ink}
        stroke-width="2"
      />
      <path d="M21 50q11 6 22 0l2 5l-5 2l2 7h-7l-1-6q-8 0-15-3Z" fill="#f6c945"/>
    }
    :vicar => {
      <path d="M18 28q2-14 14-14t14 14q-14-11-28 0"/>
      <path d="M25 52q7 5 14 0" fill="none" stroke="#fff" stroke-width="3.5"/>
    }
    :major => {
      <path d="M17 33q-2-9 4-12v10ZM47 33q2-9-4-12v10ZM32 38q-7-1-14 3q7 4 14 0q7 4 14 0q-7-4-14-3"/>
      <circle cx="38" cy="32" r="4.5" fill="none" stroke="#b58c33" stroke-width="1.3"/>
      <path d="M41 57h9" stroke="#d9483b" stroke-width="4" stroke-dasharray="2.5 1"/>
    }
    :postmistress => {
      <path
        d="M17 30Q18 16 32 16T47 30"
        fill="none"
        stroke="#b7a6d4"
        stroke-width="12"
        stroke-linecap="round"
        stroke-dasharray="0 7.4"
      />
      <Glasses color="#b5362b"/>
    }
    :doctor => {
      <path d="M17 32Q17 14 32 15Q47 14 47 32Q40 25 35 19Q28 26 17 32"/>
      <path d="M23 51q-1 11 9 11t9-11" fill="none" stroke="#55606c" stroke-width="2"/>
    }
    :constable => {
      <path d="M14 25l4-4Q18 2 32 2T46 21l4 4Z" fill="#27385c"/>
      <path d="M32 8l2 4l4 1l-3 3l1 4l-4-2l-4 2l1-4l-3-3l4-1Z" fill="#dfe4ea"/>
      <path d="M27 40h10" stroke="#8a5a34" stroke-width="2.5" stroke-linecap="round"/>
    }
    :lady => {
      <path d="M5 25Q12 17 20 16Q20 6 31 5T44 13Q54 11 60 15Q40 24 5 25" fill="#7b5ea7"/>
      <circle cx="41" cy="13" r="4.5" fill="#e58bb0"/>
      <path
        d="M23 53q9 9 18 0"
        fill="none"
        stroke="#fff"
        stroke-width="3.2"
        stroke-linecap="round"
        stroke-dasharray="0 3.6"
      />
    }
    :kevin => {
      <path d="M17 31l1-9H46l1 9l-5-7l-4 1l-6-2l-6 2l-4-1Z"/>
      <path d="M18 22Q18 10 32 10T46 19l11 3Z" fill="#d9483b"/>
    }
    :librarian => {
      <path d="M17 31Q16 15 32 15T47 31Q38 26 32 19Q26 26 17 31"/>
      <Glasses color={ink}/>
    }
    :landlady => {
      <path d="M17 30Q18 14 32 15T47 30Q34 24 26 20Q24 26 17 30"/>
      <path
        d="M13 42a3.5 3.5 0 1 0 0-.1ZM44 42a3.5 3.5 0 1 0 0-.1Z"
        fill="none"
        stroke="#b58c33"
        stroke-width="1.6"
      />
    }
    :beekeeper => {
      <path d="M29 47h6l-3 7Z"/>
      <path d="M11 22H53L49 54H15Z" fill="#fff4"/>
      <path d="M8 23q2-4 12-5q0-9 12-9t12 9q10 1 12 5Z" fill="#fffaf0"/>
      <circle cx="57" cy="32" r="2.4" fill="#fff"/>
      <ellipse cx="57" cy="36" rx="4" ry="2.8" fill={ink}/>
      <path d="M56 33.3v5.4M58.5 33.5v5" stroke="#f6c945" stroke-width="1.2"/>
    }
  }
}

view Glasses(color: Literal) {
  <g fill="none" stroke={color} stroke-width="1.3">
    <circle cx="26" cy="32.5" r="4.4"/>
    <circle cx="38" cy="32.5" r="4.4"/>
    <path d="M30.4 32h3.2"/>
  </g>
}
