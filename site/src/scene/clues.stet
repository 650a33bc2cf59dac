// Each shortcut leaves something to see, which goes when the decision is changed.
import ../story/shortcuts { Shortcut }
import ./exhibits { Cake }
import ./scenery { At, Bale, Onlooker, flag_colors, ink }

// Those that are on the green, in the picture's units.
pub view GroundClues(shortcuts: [Shortcut]) {
  for shortcut in shortcuts key shortcut.name {
    match shortcut {
      :generator => <Clue of={shortcut} x={56.0} y={246.0}><Generator/></Clue>
      :croquet_hoops => <Clue of={shortcut} x={150.0} y={356.0}><Hoops/></Clue>
      :no_anchor => <Clue of={shortcut} x={236.0} y={350.0}><Anchor/></Clue>
      :borrowed_bales => <Clue of={shortcut} x={470.0} y={240.0}><BaleSeats/></Clue>
      :wool_rope => <Clue of={shortcut} x={428.0} y={452.0}><Wool/></Clue>
      :empty_post => <Clue of={shortcut} x={424.0} y={312.0}><VestOnRake/></Clue>
      :parked_van => <Clue of={shortcut} x={868.0} y={290.0}><Van/></Clue>
      :borrowed_trestle => <Clue of={shortcut} x={556.0} y={500.0}><TeaTable/></Clue>
      :photograph => <Clue of={shortcut} x={676.0} y={452.0}><Camera/></Clue>
      :dahlias => <Clue of={shortcut} x={660.0} y={284.0}><Dahlias/></Clue>
      else => {}
    }
  }
}

// Those that ride on the hovercraft's deck.
pub view DeckClues(shortcuts: [Shortcut], seconds: F64) {
  for shortcut in shortcuts key shortcut.name {
    match shortcut {
      :taped_throttle => <Clue of={shortcut} x={31.0} y={-46.0}><Tape/></Clue>
      :nail_fuse => <Clue of={shortcut} x={-25.0} y={-74.0}><Sparks seconds={seconds}/></Clue>
      :passenger => <Clue of={shortcut} x={46.0} y={-26.0}><Labrador/></Clue>
      else => {}
    }
  }
}

pub view Clue(of: Shortcut, x: F64, y: F64, children: view()) {
  <g class="clue" data-shortcut={of.name}><At x={x} y={y}>children()</At></g>
}

view Generator() {
  <path d="M18-8Q46 6 40 40T90 70" fill="none" stroke="#ee7a2e" stroke-width="3"/>
  <path d="M-14-30v-14" stroke={ink} stroke-width="5"/>
  <rect
    x="-26"
    y="-32"
    width="52"
    height="30"
    rx="4"
    fill="#d9483b"
    stroke={ink}
    stroke-width="1.5"
  />
  <path d="M4-29l-9 13h6l-3 11l10-14H2Z" fill="#f6c945"/>
  <circle cx="-15" r="5" fill={ink}/>
  <circle cx="15" r="5" fill={ink}/>
}

view Hoops() {
  <path
    d="M-6 0v-13a6 6 0 0 1 12 0V0M22-16v-13a6 6 0 0 1 12 0v13M-62 56v-13a6 6 0 0 1 12 0v13"
    fill="none"
    stroke="#fff"
    stroke-width="3"
  />
  <circle cx="20" cy="4" r="4.5" fill="#d9483b"/>
  <circle cx="-20" cy="-12" r="4.5" fill="#3f7fbf"/>
}

view Anchor() {
  <g transform="rotate(50)" fill="none" stroke="#55606c" stroke-width="4" stroke-linecap="round">
    <circle cy="-22" r="4"/>
    <path d="M0-18V12M-8-11H8M-15 0Q-12 12 0 12T15 0"/>
  </g>
}

view BaleSeats() {
  for seat in 0..3 {
    <At x={F64(seat) * 42.0 - 42.0} y={0.0}>
      <At x={0.0} y={-8.0} scale={0.9}><Onlooker number={seat * 7 + 1} has_arms_up={false}/></At>
      <Bale/>
    </At>
  }
}

view Wool() {
  <path d="M0 0Q-30 6-22-18T-44-46" fill="none" stroke="#e2559a" stroke-width="2.5"/>
  <circle r="10" fill="#e2559a"/>
  <path
    d="M-8-4Q0-8 7-5M-9 2Q0-3 9 1M-5 7Q1 3 7 6"
    fill="none"
    stroke="#fbd3e6"
    stroke-width="1.5"
  />
  <path
    d="M20 10Q16-8 26-10V-22l5 4h5l5-4v12Q46-2 40 10ZM40 8q14 0 10-14"
    fill="#ee9a2e"
    stroke="#ee9a2e"
    stroke-width="3"
    stroke-linejoin="round"
  />
}

view VestOnRake() {
  <path
    d="M0 0V-52M-12-52H12M-12-52v-7M-4-52v-7M4-52v-7M12-52v-7"
    stroke="#7a5a3c"
    stroke-width="2.5"
  />
  <path d="M-12-18v-18l5-9l7 8l7-8l5 9v18Z" fill="#ff8a1f"/>
  <path d="M-12-26H12" stroke="#fffaf0" stroke-width="3.5"/>
}

view Van() {
  <path d="M-52-6V-44q0-6 6-6H22l14 20l14 4V-6Z" fill="#7fb7c9" stroke={ink} stroke-width="1.5"/>
  <path d="M8-44H19l10 15H8Z" fill="#fffaf0"/>
  <circle cx="-30" cy="-5" r="9" fill={ink}/>
  <circle cx="28" cy="-5" r="9" fill={ink}/>
  <circle cx="46" cy="-19" r="3.5" fill="#ff8a1f"/>
}

view TeaTable() {
  <path d="M-36 0l8-22M36 0l-8-22" stroke="#7a5a3c" stroke-width="4"/>
  <rect x="-48" y="-28" width="96" height="14" rx="2" fill="#fffaf0"/>
  <At x={24.0} y={-28.0}><Cake/></At>
  <circle cx="-20" cy="-37" r="9" fill="#3f7fbf"/>
  <path
    d="M-12-36l8-8M-28-42q-9 4 0 10M-20-46v-2"
    fill="none"
    stroke="#3f7fbf"
    stroke-width="3"
    stroke-linecap="round"
  />
}

view Camera() {
  <path d="M-13 0L0-32L13 0M0 3V-32" fill="none" stroke="#7a5a3c" stroke-width="3"/>
  <path d="M-13-30v-17H9v4l10-4v17l-10-4v4Z" fill={ink} transform="rotate(-14 0 -34)"/>
}

view Dahlias() {
  for vase in 0..5 {
    <At x={F64(vase) * 17.0} y={F64(vase % 2) * 8.0}>
      <path d="M0-8V-24" stroke="#4f9a4a" stroke-width="2.5"/>
      <path d="M-5-12H5L3 0H-3Z" fill="#8fa3b5"/>
      <circle cy="-27" r="8" fill={if vase % 2 == 0 { "#a23b8f" } else { "#ee7a2e" }}/>
      <circle cy="-27" r="3" fill={flag_colors[1]}/>
    </At>
  }
}

view Tape() {
  <path d="M-7-7L8 7M-7 7L8-7" stroke="#f6c945" stroke-width="5"/>
}

view Sparks(seconds: F64) {
  <path
    d="M0-13l3 8l9-4l-5 8l8 4l-10 2l1 9l-6-7l-7 6l2-9l-9-3l9-3l-3-8Z"
    fill="#fff07a"
    stroke="#ee7a2e"
    transform="scale({(0.9 + 0.25 * (seconds * 31.0).sin()).to_fixed(2)})"
  />
}

view Labrador() {
  <path d="M-12 0Q-14-22 0-22T10 0Z" fill="#e6c27a"/>
  <circle cx="3" cy="-27" r="8.5" fill="#e6c27a"/>
  <path d="M6-28h9q3 7-8 8Z" fill="#e6c27a"/>
  <path d="M-2-33q-9 4-5 14q7-3 5-14" fill="#bd9247"/>
  <circle cx="15" cy="-27" r="2" fill={ink}/>
  <circle cx="6" cy="-30" r="3" fill="#cde8f0" stroke={ink} stroke-width="1.2"/>
}
