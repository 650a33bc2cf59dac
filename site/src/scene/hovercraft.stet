// The Spirit of Suction, which faces right.
import ../story/shortcuts { Shortcut }
import ./clues { Clue, DeckClues }
import ./flight { Frame }
import ./scenery { At, ink }

pub view Hovercraft(frame: Frame, shortcuts: [Shortcut]) {
  position = frame.position()
  has_skirt = not frame.is_past(:sheds_skirt)
  bob = if frame.has_stopped() { 0.0 } else { (frame.seconds * 14.0).sin() * 1.5 }
  drop = if has_skirt { 0.0 } else { 12.0 }
  facing = if frame.is_facing_left() { -1 } else { 1 }

  <g class="hovercraft">
    <At x={position.x} y={position.y}>
      <ellipse cy="2" rx="52" ry="8" fill="#0003"/>
      <g transform="translate(0 {(drop + bob).to_fixed(1)}) rotate({frame.tilt().to_fixed(1)}) scale({facing} 1)">
        if frame.is_past(:sets_off) and not frame.has_stopped() {
          <Exhaust seconds={frame.seconds}/>
        }
        if shortcuts.has(:third_vacuum) {
          <Clue of={:third_vacuum} x={-50.0} y={-24.0}>
            <At x={0.0} y={0.0} scale={1.45}><Vacuum color="#f6c945"/></At>
          </Clue>
        }
        <At x={-34.0} y={-24.0}><Vacuum color="#d9483b"/></At>
        <At x={-16.0} y={-24.0}><Vacuum color="#3f9fa0"/></At>
        <Pilot is_alarmed={not has_skirt}/>
        if has_skirt { <Skirt shortcuts={shortcuts}/> }
        <rect
          x="-50"
          y="-26"
          width="100"
          height="10"
          rx="4"
          fill="#c98a4b"
          stroke={ink}
          stroke-width="1.5"
        />
        <path d="M36-26l-5-22h-7" fill="none" stroke={ink} stroke-width="3" stroke-linecap="round"/>
        <DeckClues shortcuts={shortcuts} seconds={frame.seconds}/>
      </g>
    </At>
  </g>
}

fn skirt_color(shortcuts: [Shortcut]) -> Literal {
  if shortcuts.has(:shower_curtain) { "#e58bb0" } else { "#33475b" }
}

view Skirt(shortcuts: [Shortcut]) {
  <rect
    class="skirt"
    x="-54"
    y="-18"
    width="108"
    height="19"
    rx="9.5"
    fill={skirt_color(shortcuts)}
  />
  if shortcuts.has(:shower_curtain) {
    <Clue of={:shower_curtain} x={-42.0} y={-7.0}>
      <path
        d="M0 0H86"
        stroke="#fff"
        stroke-width="6"
        stroke-linecap="round"
        stroke-dasharray="0 14"
      />
    </Clue>
  }
  if shortcuts.has(:clothes_pegs) {
    <Clue of={:clothes_pegs} x={-37.0} y={-12.0}>
      <path d="M0 0H76" stroke="#f6dfa4" stroke-width="14" stroke-dasharray="4 10"/>
    </Clue>
  }
}

pub view LostSkirt(shortcuts: [Shortcut]) {
  <path
    class="lost-skirt"
    d="M92 392q14-16 36-8q22-10 42 2q14 10-6 16q-20-6-34 2q-34 4-38-12Z"
    fill={skirt_color(shortcuts)}
  />
}

view Vacuum(color: Literal) {
  <path
    d="M0-28C0-46-20-46-20-30"
    fill="none"
    stroke="#777"
    stroke-width="5"
    stroke-dasharray="2.5 1"
  />
  <rect x="-8" y="-30" width="16" height="30" rx="7" fill={color} stroke={ink} stroke-width="1.5"/>
  <path d="M-8-20H8" stroke="#fffaf0" stroke-width="3"/>
}

view Pilot(is_alarmed: Bool) {
  <path d="M8-52Q-4-60-14-54" fill="none" stroke="#f6c945" stroke-width="5" stroke-linecap="round"/>
  <path d="M2-26Q0-54 12-54T22-26Z" fill="#a8604a"/>
  <path
    d={if is_alarmed { "M16-48l14-20" } else { "M14-46l12-1" }}
    stroke="#a8604a"
    stroke-width="6"
    stroke-linecap="round"
  />
  <circle cx="12" cy="-62" r="10" fill="#f3cfae"/>
  <path d="M1-58a11 12 0 1 1 21-9L9-66L7-56Z" fill="#6b4a2f"/>
  <circle cx="17" cy="-63" r="4" fill="#cde8f0" stroke={ink} stroke-width="1.5"/>
}

view Exhaust(seconds: F64) {
  for puff in 0..4 {
    cycle = seconds * 2.5 + F64(puff) / 4.0
    age = cycle - cycle.floor()
    <circle
      cx={-58.0 - age * 44.0}
      cy={-50.0 + age * 12.0}
      r={4.0 + age * 9.0}
      fill="#fff"
      opacity={0.8 - age * 0.8}
    />
  }
}
