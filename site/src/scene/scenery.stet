// The parts of the village green that are the same in every replay.

pub const ink: Literal = "#3b3328"
pub const flag_colors: List<Literal> = ["#d9483b", "#f6c945", "#3f7fbf", "#fffaf0", "#e58bb0"]

// Moves its children, which are drawn about their own origin.
pub view At(x: F64, y: F64, scale: F64 = 1.0, children: view()) {
  <g transform="translate({x.to_fixed(1)} {y.to_fixed(1)}) scale({scale})">children()</g>
}

pub view Backdrop() {
  <rect width="960" height="180" fill="#cde8f0"/>
  <circle cx="70" cy="46" r="26" fill="#fdeea8"/>
  <At x={250.0} y={44.0}><Cloud/></At>
  <At x={610.0} y={32.0} scale={0.7}><Cloud/></At>
  <At x={850.0} y={52.0} scale={1.1}><Cloud/></At>
  <path d="M0 118Q130 66 290 108T600 96T960 104V190H0Z" fill="#b3d39a"/>
  <At x={400.0} y={148.0}><Church/></At>
  <At x={120.0} y={148.0}><Cottage wall="#fbf1d9"/></At>
  <At x={205.0} y={148.0} scale={0.85}><Cottage wall="#f2cdbb"/></At>
  <At x={560.0} y={148.0} scale={0.9}><Cottage wall="#fbf1d9"/></At>
  for i, x in [30.0, 290.0, 335.0, 495.0, 640.0, 935.0] key i {
    <At x={x} y={150.0} scale={1.1 - F64(i % 3) * 0.2}><Tree/></At>
  }
  <rect y="148" width="960" height="392" fill="#9cc774"/>
  for stripe in 0..6 {
    <path d="M{stripe * 170 + 10} 148h85L{stripe * 260 - 90} 540h-130Z" fill="#a6cf7e"/>
  }
  <path
    d="M-10 150H970"
    stroke="#5d9150"
    stroke-width="16"
    stroke-linecap="round"
    stroke-dasharray="12 9"
  />
}

view Cloud() {
  <path
    d="M-46 12a13 13 0 0 1 6-24a20 20 0 0 1 37-8a17 17 0 0 1 30 8a12 12 0 0 1 8 24Z"
    fill="#fff"
  />
}

view Tree() {
  <path d="M0 0V-30" stroke="#7a5a3c" stroke-width="8"/>
  <circle cx="-17" cy="-40" r="21" fill="#5d9150"/>
  <circle cx="17" cy="-42" r="22" fill="#5d9150"/>
  <circle cy="-60" r="24" fill="#6da25b"/>
}

view Cottage(wall: Literal) {
  <rect x="16" y="-62" width="9" height="20" fill="#a8604a"/>
  <rect x="-34" y="-32" width="68" height="32" fill={wall}/>
  <path d="M-41-28Q-36-54-24-55H24Q36-54 41-28Z" fill="#c29d55"/>
  <path d="M-25-22h11v9h-11ZM14-22h11v9H14ZM-5-22H5V0H-5Z" fill="#5f7f96"/>
}

view Church() {
  <path d="M0 0V-34H64V0ZM-30 0V-72H0V0Z" fill="#d5ccb8"/>
  <path d="M0-32V-52H56L69-32ZM-34-71L-15-122L4-71Z" fill="#7d8794"/>
  <circle cx="-15" cy="-56" r="7" fill="#fffaf0"/>
  <path d="M-15-61v5h4" fill="none" stroke={ink} stroke-width="1.5"/>
  <path d="M14-10v-12a4 4 0 0 1 8 0v12ZM38-10v-12a4 4 0 0 1 8 0v12Z" fill="#5f7f96"/>
}

pub view Bunting(x: F64, y: F64, flags: Int) {
  width = F64(flags) * 20.0

  <At x={x} y={y}>
    <path
      d="M0 62V0Q{width / 2.0} 44 {width} 0V62"
      fill="none"
      stroke="#fffaf0"
      stroke-width="2.5"
    />
    for flag in 0..flags {
      along = (F64(flag) + 0.5) / F64(flags)
      <path
        d="M{along * width - 7.0} {88.0 * along * (1.0 - along)}h14l-7 16Z"
        fill={flag_colors[flag % flag_colors.size]}
      />
    }
  </At>
}

// Its children are inside, and are seen through the door.
pub view Marquee(children: view()) {
  <At x={780.0} y={268.0}>
    <ellipse rx="150" ry="10" fill="#0002"/>
    <path
      d="M-60-140v-26l24 8l-24 8M60-140v-26l24 8l-24 8"
      fill="#d9483b"
      stroke={ink}
      stroke-width="1.5"
    />
    <rect x="-135" y="-82" width="270" height="82" fill="#f6edd8"/>
    <path d="M-82 0V-78H82V0Z" fill="#6b6552"/>
    <g class="indoors">children()</g>
    <path d="M-84-80h34Q-58-40-84-24ZM84-80H50Q58-40 84-24Z" fill="#fffaf0"/>
    <path d="M-146-80L-60-142Q0-126 60-142L146-80Z" fill="#fffaf0"/>
    <path
      d="M-113-80L-60-142L-81-80ZM-49-80L-34-136L-11-134L-16-80ZM16-80L11-134L34-136L49-80ZM81-80L60-142L113-80Z"
      fill="#d9483b"
    />
    for scallop in 0..9 {
      <path
        d="M{F64(scallop) * 32.44 - 146.0} -81a16.2 12 0 0 0 32.44 0Z"
        fill={if scallop % 2 == 1 { "#d9483b" } else { "#fffaf0" }}
      />
    }
  </At>
}

pub view Bale() {
  <rect
    x="-19"
    y="-20"
    width="38"
    height="22"
    rx="4"
    fill="#e3bc55"
    stroke="#b58c33"
    stroke-width="1.5"
  />
  <path d="M-8-20V2M8-20V2M-18-13H18" stroke="#b58c33" stroke-width="1.5"/>
}

const skin_colors: List<Literal> = ["#f3cfae", "#c98f62", "#f7dcc4", "#8d5b3c"]

const coat_colors: List<Literal> = [
  "#3f7fbf", "#d9483b", "#7b5ea7", "#f6c945", "#2f6b57", "#e58bb0", "#fffaf0",
]

// The number chooses the clothes.
pub view Onlooker(number: Size, has_arms_up: Bool) {
  coat = coat_colors[number % coat_colors.size]

  <ellipse rx="10" ry="3" fill="#0002"/>
  <path d="M-3 0v-9M3 0v-9" stroke={ink} stroke-width="3"/>
  <path d="M-8-8Q-8-27 0-27T8-8Z" fill={coat}/>
  <path
    d={if has_arms_up { "M-5-22l-8-12M5-22l8-12" } else { "M-6-22l-4 11M6-22l4 11" }}
    stroke={coat}
    stroke-width="4"
    stroke-linecap="round"
  />
  <circle cy="-32" r="6.5" fill={skin_colors[number % skin_colors.size]}/>
  if number % 3 == 0 {
    <path d="M-10-35h4v-6H6v6h4v2h-20Z" fill="#f0d98c"/>
  } else {
    <path
      d="M-7-32a7 7.5 0 0 1 14 0q-7-6-14 0"
      fill={if number % 3 == 1 { "#5a4030" } else { "#ddd8d0" }}
    />
  }
}
