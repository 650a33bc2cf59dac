// The flower show at one moment of a replay.
import ../rules/day { Replay }
import ../story/shortcuts { Shortcut }
import ./clues { GroundClues }
import ./exhibits { Begonias, Burst, CakeStall, Marrows, Pond, RingGate, RingHalf }
import ./flight { Frame }
import ./hovercraft { Hovercraft, LostSkirt }
import ./scenery { At, Backdrop, Bunting, Marquee, Onlooker }

pub view Scene(replay: Replay, shortcuts: [Shortcut], frame: Frame) {
  <svg
    class="scene"
    viewBox="0 0 960 540"
    role="img"
    aria-label="The flower show. {frame.commentary()}"
  >
    <Backdrop/>
    <Bunting x={20.0} y={150.0} flags={14}/>
    <Bunting x={300.0} y={150.0} flags={15}/>
    <Marquee>
      if not replay.has(:marrows_outside) {
        <path d="M-70-24H70M-56-24V0M56-24V0" stroke="#fffaf0" stroke-width="6"/>
        <At x={0.0} y={-26.0} scale={0.75}><Marrows are_flat={false}/></At>
      }
    </Marquee>
    <ellipse cx="215" cy="352" rx="184" ry="102" fill="#b7d98c"/>
    <Crowd has_arms_up={frame.is_past(:sheds_skirt) or frame.has_stopped()}/>
    <Skid frame={frame}/>
    <RingHalf is_near={false}/>
    <GroundClues shortcuts={shortcuts}/>
    <CakeStall is_wrecked={frame.is_past(:hits_cakes)}/>
    <Begonias are_flat={frame.since(:leaves_ring) is some(seconds) and seconds > 0.4}/>
    if replay.has(:marrows_outside) {
      <At x={750.0} y={356.0}>
        <Marrows are_flat={frame.since(:reaches_lawn) is some(seconds) and seconds > 0.15}/>
      </At>
    }
    <Pond fright={frame.since(:hits_pond) else 0.0}/>
    if frame.is_past(:sheds_skirt) { <LostSkirt shortcuts={shortcuts}/> }
    <Hovercraft frame={frame} shortcuts={shortcuts}/>
    if frame.is_past(:hits_pond) {
      <path d="M776 466q16-12 34-2t36 0t36 0t34 0q0 26-70 26t-70-24Z" fill="#79b8d6"/>
    }
    <RingGate is_open={replay.has(:open_ring)}/>
    <RingHalf is_near={true}/>
    <Wreckage frame={frame}/>
  </svg>
}

const crowd: List<(F64, F64)> = [
  (128.0, 236.0), (154.0, 230.0), (182.0, 226.0), (236.0, 224.0), (262.0, 228.0), (290.0, 234.0),
  (318.0, 242.0), (612.0, 232.0), (930.0, 300.0), (40.0, 492.0), (68.0, 506.0), (300.0, 520.0),
  (328.0, 512.0), (384.0, 486.0),
]

view Crowd(has_arms_up: Bool) {
  for i, place in crowd key i {
    <At x={place.0} y={place.1} scale={0.75 + place.1 / 1000.0}>
      <Onlooker number={i} has_arms_up={has_arms_up and i % 4 != 3}/>
    </At>
  }
}

view Skid(frame: Frame) {
  <polyline
    points={frame.skid().map(point => "{point.x.to_fixed(0)},{point.y.to_fixed(0)}").join(" ")}
    fill="none"
    stroke="#8a6d43"
    stroke-opacity="0.45"
    stroke-width="20"
    stroke-linecap="round"
    stroke-linejoin="round"
  />
}

view Wreckage(frame: Frame) {
  <Burst x={385.0} y={340.0} seconds={frame.since(:hits_bales)} colors={["#e3bc55", "#b58c33"]}/>
  <Burst x={470.0} y={385.0} seconds={frame.since(:leaves_ring)} colors={["#d9483b", "#e58bb0"]}/>
  <Burst x={580.0} y={295.0} seconds={frame.since(:hits_cakes)} colors={["#f7d9e3", "#e9b872"]}/>
  if frame.ending == :marrows {
    <Burst
      x={750.0}
      y={340.0}
      seconds={frame.since(:reaches_lawn)}
      colors={["#2f6b3a", "#eef0b4"]}
    />
  }
  <Burst x={846.0} y={460.0} seconds={frame.since(:hits_pond)} colors={["#79b8d6", "#fff"]}/>
}
