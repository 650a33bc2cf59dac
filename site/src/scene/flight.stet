// Where the hovercraft is at each moment of a replay. Nothing here is random, so the same mishaps
// always give the same film. Positions are in the picture's units, and times are in seconds.
import ../rules/day { Replay }

pub table Ending | summary: Str {
  gentle_lap     | "A gentle lap, to polite applause"
  belly_flop     | "A belly flop at walking pace"
  lap_of_honor   | "Two very brisk laps of honor"
  bales          | "A thump into the straw bales"
  pond           | "Across an empty lawn and into the pond"
  marrows        | "Over the marrows and into the pond"
}

pub fn ending_of(replay: Replay) -> Ending {
  // The film never disagrees with the record.
  claim (result == :marrows) == not replay.spares_marrows()

  ending_for(
    replay.has(:runaway_motor),
    replay.has(:lost_skirt),
    replay.has(:open_ring),
    replay.has(:marrows_outside),
  )
}

table ending_for(is_fast: Bool, is_skirtless: Bool, is_open: Bool, is_outside: Bool) -> Ending {
  false | false | _     | _     => :gentle_lap
  false | true  | _     | _     => :belly_flop
  true  | false | _     | _     => :lap_of_honor
  true  | true  | false | _     => :bales
  true  | true  | true  | false => :pond
  true  | true  | true  | true  => :marrows
}

pub data Point { x: F64, y: F64 }

fn at(x: F64, y: F64) -> Point { Point { x, y } }

const start = at(215.0, 410.0)

const lap: List<Point> = [
  at(318.0, 380.0),
  at(308.0, 312.0),
  at(215.0, 290.0),
  at(118.0, 312.0),
  at(112.0, 380.0),
  start,
]

const escape: List<Point> = [
  at(305.0, 378.0), at(388.0, 356.0), at(475.0, 392.0), at(572.0, 340.0), at(662.0, 378.0),
  at(755.0, 352.0), at(838.0, 384.0), at(846.0, 468.0),
]

fn route(ending: Ending) -> List<Point> {
  after_lap: List<Point> = match ending {
    :gentle_lap => []
    :belly_flop => [at(262.0, 400.0)]
    :lap_of_honor => lap
    :bales => [escape[0], at(338.0, 364.0), at(312.0, 372.0)]
    :pond | :marrows => escape
  }

  [start] + lap + after_lap
}

// What may happen on the way, and at which point of the route.
pub table Incident | point: F64 {
  sets_off         | 0.0
  sheds_skirt      | 5.0
  hits_bales       | 7.7
  leaves_ring      | 8.0
  hits_cakes       | 9.7
  reaches_lawn     | 11.6
  hits_pond        | 13.7
}

table comes_in(ending: Ending, incident: Incident) -> Bool {
  _                            | :sets_off    => true
  :gentle_lap or :lap_of_honor | _            => false
  _                            | :sheds_skirt => true
  :bales                       | :hits_bales  => true
  _                            | :hits_bales  => false
  :pond or :marrows            | _            => true
  _                            | _            => false
}

const seconds_before = 1.4
const seconds_after = 1.0

// In points of the route a second.
fn pace(ending: Ending) -> F64 {
  if ending is :gentle_lap | :belly_flop { 1.2 } else { 2.0 }
}

pub fn duration(ending: Ending) -> F64 {
  seconds_before + F64(route(ending).size - 1) / pace(ending) + seconds_after
}

pub data Frame { ending: Ending, seconds: F64 }

pub fn Frame.is_last(self) -> Bool { @seconds >= duration(@ending) }

// The seconds since something happened, or none if it hasn't.
pub fn Frame.since(self, incident: Incident) -> F64? {
  elapsed = @seconds - seconds_before - incident.point / pace(@ending)
  if comes_in(@ending, incident) and elapsed >= 0.0 { elapsed } else { none }
}

pub fn Frame.is_past(self, incident: Incident) -> Bool { @since(incident) is not none }

pub fn Frame.has_stopped(self) -> Bool { @seconds >= duration(@ending) - seconds_after }

// How far along its route the hovercraft is, in points.
fn Frame.progress(self) -> F64 {
  ((@seconds - seconds_before) * pace(@ending)).clamp(0.0, F64(route(@ending).size - 1))
}

pub fn Frame.position(self) -> Point { along(route(@ending), @progress()) }

pub fn Frame.is_facing_left(self) -> Bool {
  along(route(@ending), @progress() - 0.05).x > @position().x and not @is_past(:sheds_skirt)
}

// In degrees. Without its skirt it lurches about, and it comes to rest askew.
pub fn Frame.tilt(self) -> F64 {
  if not @is_past(:sheds_skirt) { return 0.0 }
  (((@progress() - Incident.sheds_skirt.point) * 4.3).sin()) * 6.0 * pace(@ending)
}

// The track that's scraped in the grass once the skirt has gone.
pub fn Frame.skid(self) -> List<Point> {
  var points = List<Point>(), progress = Incident.sheds_skirt.point
  while @is_past(:sheds_skirt) and progress < min(@progress(), 13.4) {
    points.push(along(route(@ending), progress))
    progress += 0.125
  }

  points
}

// A smooth curve through the points, which is Catmull and Rom's.
fn along(points: [Point], progress: F64) -> Point {
  last = points.size - 1
  index = progress.floor().to_int_clamped(0, last - 1)
  t = (progress - F64(index)).clamp(0.0, 1.0)
  (a, b) = (points[max(index - 1, 0)], points[index])
  (c, d) = (points[index + 1], points[min(index + 2, last)])
  at(blend(a.x, b.x, c.x, d.x, t), blend(a.y, b.y, c.y, d.y, t))
}

fn blend(a: F64, b: F64, c: F64, d: F64, t: F64) -> F64 {
  b + 0.5 * t * (c - a + t * (2.0 * a - 5.0 * b + 4.0 * c - d + t * (3.0 * (b - c) + d - a)))
}

// What comes over the loudspeaker.
pub fn Frame.commentary(self) -> Str {
  if @has_stopped() { return closing_words(@ending) }
  if @is_past(:reaches_lawn) {
    return if @ending == :marrows {
      "Not the marrows!"
    } else {
      "Across the lawn, and nothing on it!"
    }
  }

  if @is_past(:leaves_ring) {
    return "She's out of the ring! Mind the begonias! Mind the cakes!"
  }

  if @is_past(:sheds_skirt) { return "Off comes the skirt, and there goes the steering." }
  if not @is_past(:sets_off) { return "Ladies and gentlemen, the Spirit of Suction!" }
  if @ending is :gentle_lap | :belly_flop { return "She's away, at a dignified walking pace." }
  "She's away, and going a good deal faster than advertised."
}

table closing_words(ending: Ending) -> Str {
  :gentle_lap   => "One lap, and nothing to report. Teas are now being served."
  :belly_flop   => "She sighs, and sits down on the grass. No harm done."
  :lap_of_honor => "The skirt holds, and so does the steering. What a machine!"
  :bales        => "The barrier holds! Would someone fetch Desmond out of the straw?"
  :pond         => "The marrows were indoors, thank heaven. Our apologies to the ducks."
  :marrows      => "Would Mr. Gribble please come to the lawn, and bring a bucket."
}
