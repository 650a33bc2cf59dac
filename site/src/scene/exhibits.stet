// The things that are in the hovercraft's way.
import ./scenery { At, Bale, flag_colors, ink }

// The ring is drawn in two halves, so that the hovercraft can go between them.
pub view RingHalf(is_near: Bool) {
  for place in 0..12 {
    angle = (28.0 + F64(place) * 13.2) * 3.1416 / 180.0
    depth = if is_near { 104.0 } else { -104.0 }
    <At x={215.0 + 186.0 * angle.cos()} y={356.0 + depth * angle.sin()}><Bale/></At>
  }
}

pub view RingGate(is_open: Bool) {
  if not is_open {
    <g class="ring-closed">
      for row in 0..4 {
        <At x={394.0} y={328.0 + F64(row) * 20.0}><Bale/><At x={0.0} y={-18.0}><Bale/></At></At>
      }
    </g>
  }
}

pub view Begonias(are_flat: Bool) {
  <g class="begonias" class.flat={are_flat}>
    <ellipse cx="478" cy="398" rx="58" ry="27" fill="#7a5a3c"/>
    for plant in 0..14 {
      (column, row) = (F64(plant % 5), F64(plant / 5))
      <At x={438.0 + column * 19.0 + F64(plant / 5 % 2) * 9.0} y={386.0 + row * 14.0}>
        <g transform={if are_flat { "rotate({65 + plant * 7 % 30})" } else { "rotate(0)" }}>
          <path d="M0 0V-18M0-5l6-5" stroke="#4f9a4a" stroke-width="2.5"/>
          <circle cy="-20" r={if are_flat { 3.5 } else { 6.5 }} fill={flag_colors[plant % 2 * 4]}/>
          <circle cy="-20" r="2" fill="#f6c945"/>
        </g>
      </At>
    }
  </g>
}

pub view CakeStall(is_wrecked: Bool) {
  <At x={580.0} y={322.0}>
    <ellipse rx="50" ry="7" fill="#0002"/>
    <g
      class="stall"
      transform={if is_wrecked { "translate(0 -4) rotate(-24 -40 0)" } else { "rotate(0)" }}
    >
      <path d="M-40 0V-72M40 0V-72" stroke="#7a5a3c" stroke-width="4"/>
      <rect x="-44" y="-28" width="88" height="22" rx="2" fill="#fffaf0"/>
      <text y="-12" text-anchor="middle" font-size="13" font-weight="bold" fill="#3f7fbf">
        "CAKES"
      </text>
      <path d="M-50-62l8-18h84l8 18Z" fill="#fffaf0"/>
      <path d="M-50-62l8-18h17l-5 18ZM-10-62l2-18H8l2 18ZM30-62l-5-18h17l8 18Z" fill="#3f7fbf"/>
      if not is_wrecked {
        for cake in 0..3 { <At x={F64(cake) * 26.0 - 26.0} y={-28.0}><Cake/></At> }
      }
    </g>
    if is_wrecked {
      <path
        d="M-20 30q10-12 22 0ZM34 8q8-10 20 0ZM14 52q8-9 18 0Z"
        fill="#f7d9e3"
        stroke="#d9483b"
      />
    }
  </At>
}

pub view Cake() {
  <rect x="-10" y="-12" width="20" height="12" rx="2" fill="#e9b872"/>
  <path d="M-10-11H10M-10-5H10" stroke="#f7d9e3" stroke-width="3"/>
  <circle cy="-14" r="2.5" fill="#d9483b"/>
}

pub view Marrows(are_flat: Bool) {
  <g class="marrows" class.flat={are_flat}>
    for i, x in [-52.0, 54.0, 0.0] key i {
      <At x={x} y={if i == 2 { 6.0 } else { -6.0 }} scale={if i == 2 { 1.15 } else { 0.9 }}>
        if are_flat { <FlatMarrow/> } else { <Marrow/> }
      </At>
    }
    <At x={14.0} y={if are_flat { 8.0 } else { -12.0 }}>
      <path d="M-2 3l-4 15l5-3l2-10l3 12l4-1l-5-13" fill="#d9483b"/>
      <circle r="7" fill="#d9483b"/>
      <circle r="3.5" fill="#f6c945"/>
    </At>
  </g>
}

pub view Marrow() {
  <path d="M-30-14l-9-4" stroke="#7a8a3c" stroke-width="6" stroke-linecap="round"/>
  <path d="M-32-13C-32-28 0-26 16-29C40-31 40 2 14 0C0-1-32 2-32-13Z" fill="#2f6b3a"/>
  <path
    d="M-26-19Q0-22 26-23M-28-12Q0-13 30-15M-24-6Q0-5 26-6"
    fill="none"
    stroke="#b9d778"
    stroke-width="2.5"
    stroke-linecap="round"
  />
}

view FlatMarrow() {
  <path
    d="M-44 0q-8-9 10-9q6-9 22-4q16-8 26 0q24-4 22 5q18 4 4 10q-2 9-20 5q-14 8-28 0q-26 5-22-3Z"
    fill="#eef0b4"
  />
  <path d="M-34-2q10-8 26-5l-4 7ZM-2-7q20-5 34 2L4 2Z" fill="#2f6b3a"/>
  <path
    d="M-22 4h3M12 6h3M-4 5h3M-40-14h2M36-14h2"
    stroke="#fffaf0"
    stroke-width="3"
    stroke-linecap="round"
  />
}

// `fright` is the number of seconds since the hovercraft arrived.
pub view Pond(fright: F64) {
  <ellipse cx="842" cy="478" rx="108" ry="44" fill="#7ba85f"/>
  <ellipse cx="842" cy="478" rx="100" ry="38" fill="#79b8d6"/>
  <path
    d="M770 470h22M880 500h26M800 502h16"
    stroke="#cde8f0"
    stroke-width="3"
    stroke-linecap="round"
  />

  hop = min(fright, 0.8) / 0.8
  lift = 200.0 * hop * (1.0 - hop)

  <At x={820.0 - hop * 104.0} y={486.0 - lift + hop * 24.0}><Duck/></At>
  <At x={872.0 + hop * 62.0} y={474.0 - lift - hop * 44.0} scale={0.85}><Duck/></At>
}

view Duck() {
  <path d="M-15-12Q-4-6 6-10Q14 2-2 2Q-14 2-15-12Z" fill="#fffaf0"/>
  <circle cx="7" cy="-15" r="5.5" fill="#fffaf0"/>
  <path d="M11-17l8 3l-8 2Z" fill="#ee9a2e"/>
  <circle cx="8" cy="-16" r="1" fill={ink}/>
}

// Scraps that fly up and fall again, in the second after something is hit.
pub view Burst(x: F64, y: F64, seconds: F64?, colors: [Literal]) {
  if seconds is some(t) and t < 1.0 {
    for scrap in 0..16 {
      across = F64(scrap * 37 % 19 - 9) * 13.0
      up = 150.0 + F64(scrap * 53 % 11) * 17.0
      <circle
        cx={x + across * t}
        cy={y - up * t + 260.0 * t * t}
        r={(3.0 + F64(scrap % 4)) * (1.2 - t)}
        fill={colors[scrap % colors.size]}
      />
    }
  }
}
