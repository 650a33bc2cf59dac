// The village in a circle round the chair, with an arrow for each grudge.
import icons { Icon }
import ../game
import ../rules/changes { Seat, seat_count }
import ../rules/verdict { Target }
import ../story/gazette { Story }
import ./portrait { Mood, Portrait }

pub fn mood_of(story: Story) -> Mood {
  if story.grudge is not none { return :cross }
  if story.outcome.is_punished { :sorry } else { :glad }
}

// Positions are in hundredths of the drawing's width.
const middle = (50.0, 50.0)

fn position(seat: Seat) -> (F64, F64) {
  angle = F64(seat) / F64(seat_count) * 6.2832
  (50.0 + 38.0 * angle.sin(), 50.0 - 38.0 * angle.cos())
}

pub view Village(news: List<Story>) {
  <div class="village" aria-hidden="true">
    <svg viewBox="0 0 100 100">
      <circle cx="50" cy="50" r="38" fill="#e3efd0"/>
      for story in news key story.seat {
        if story.grudge is some(target) { <Grudge holder={story.seat} target={target}/> }
      }
    </svg>
    for story in news key story.seat {
      <Spot at={position(story.seat)}>
        <Portrait villager={game.case.people[story.seat].villager} mood={mood_of(story)}/>
        <span class="name">{game.case.name(story.seat)}</span>
      </Spot>
    }
    <Spot at={middle}><span class="chair"><Icon name={icons.armchair}/>"You"</span></Spot>
  </div>
}

// A name goes on the outside of the circle, where it hides no arrows.
view Spot(at: (F64, F64), children: view()) {
  (x, y) = at

  <div class="spot" class.upper={y < 50.0} style.left="{x}%" style.top="{y}%">children()</div>
}

// The arrow is drawn along its own x axis, and stops short of the faces at its ends.
view Grudge(holder: Seat, target: Target) {
  (x, y) = position(holder)
  (to_x, to_y) = if target is :accomplice(seat) | :liar(seat) { position(seat) } else { middle }
  (across, down) = (to_x - x, to_y - y)
  length = (across * across + down * down).sqrt()

  // One between neighbors bends to pass halfway between the chair and the circle.
  to_middle = (across * (50.0 - y) - down * (50.0 - x)) / length
  bend = if target == :chair {
    0.0
  } else if to_middle > 0.0 {
    to_middle - 21.0
  } else {
    to_middle + 21.0
  }

  slope = (2.0 * bend).atan2(length / 2.0)
  (gap_x, gap_y) = (8.5 * slope.cos(), 8.5 * slope.sin())

  <g
    class="grudge-arrow"
    class.at-chair={target == :chair}
    transform={placed(x, y, down.atan2(across))}
  >
    <path d="M{gap_x} {gap_y}Q{length / 2.0} {2.0 * bend} {length - gap_x} {gap_y}"/>
    <path d="M-2.4-2L0 0l-2.4 2" transform={placed(length - gap_x, gap_y, -slope)}/>
  </g>
}

fn placed(x: F64, y: F64, radians: F64) -> Text {
  "translate({x.to_fixed(1)} {y.to_fixed(1)}) rotate({(radians * 57.296).to_fixed(0)})"
}
