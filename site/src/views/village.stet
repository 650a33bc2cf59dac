// The village in a circle round the chair, with an arrow for each grudge.
import icons { Icon }
import ../game
import ../rules/changes { Seat, seat_count }
import ../rules/verdict { Target }
import ../story/gazette { Story }
import ./portrait { Mood, Portrait }

pub fn mood_of(story: Story) -> Mood {
  if story.grudge is not none { return :cross }
  if story.outcome.is_punished { :sorry } else { :glad }
}

// In hundredths of the drawing's width.
fn position(target: Target) -> (F64, F64) {
  :neighbor(seat) = target else return (50.0, 50.0)
  angle = F64(seat) / F64(seat_count) * 6.2832
  (50.0 + 38.0 * angle.sin(), 50.0 - 38.0 * angle.cos())
}

pub view Village(news: List<Story>) {
  <div class="village" aria-hidden="true">
    <svg viewBox="0 0 100 100">
      <circle cx="50" cy="50" r="38" fill="#e3efd0"/>
      for story in news key story.seat {
        if story.grudge is some(target) { <Grudge holder={story.seat} target={target}/> }
      }
    </svg>
    for story in news key story.seat {
      <Spot at={:neighbor(story.seat)}>
        <Portrait villager={game.case.people[story.seat].villager} mood={mood_of(story)}/>
        <span class="name">{game.case.name(story.seat)}</span>
      </Spot>
    }
    <Spot at={:chair}><span class="chair"><Icon name={icons.armchair}/>"You"</span></Spot>
  </div>
}

// A name goes on the outside of the circle, where it hides no arrows.
view Spot(at: Target, children: view()) {
  (x, y) = position(at)

  <div class="spot" class.upper={y < 50.0} style.left="{x}%" style.top="{y}%">children()</div>
}

// A jagged arrow, which stops short of the faces at its ends.
view Grudge(holder: Seat, target: Target) {
  (x, y) = position(:neighbor(holder))
  (to_x, to_y) = position(target)
  (across, down) = (to_x - x, to_y - y)
  length = (across * across + down * down).sqrt()
  degrees = down.atan2(across) * 57.296

  <path
    class="grudge-arrow"
    transform="translate({x.to_fixed(1)} {y.to_fixed(1)}) rotate({degrees.to_fixed(0)})"
    d="M7 0H{(length / 2.0 - 3.0).to_fixed(1)}l1-1.6l2 3.2l1-1.6H{(length - 8.5).to_fixed(1)}m-2.4-2l2.4 2l-2.4 2"
  />
}
