// The chain of favors and shortcuts, as far as the inquiry has uncovered it.
import icons { Icon }
import ../game
import ../rules/changes { Changes, Seat, alone }
import ../rules/day { Fate, Mishap, Replay, accident }
import ../story/mishaps { averted, happened, origin_words }
import ./layout { Layout, Place }
import ./links { Link, excuse_link, mishap_link }
import ./portrait { Portrait }

// `replay` is the run of the day to show, and `selected` the cards that are held down. The stamps
// and the solid arrows go by the reenactments that have been `seen`.
pub view Board(replay: Replay = accident, selected: Changes = [], seen: [Changes], on.pick: Seat) {
  live layout = Layout(game.inquiry)

  <div class="board" class.deep={@layout.mishap_column() == 3}>
    for seat in @layout.reading_order() {
      place = @layout.place_of(seat)
      <ExcuseArrow seat={seat} place={place} seen={seen}/>
      <Cell place={place}>
        if game.inquiry.knows(seat, :what) {
          <Card
            seat={seat}
            fate={replay.fates[seat]}
            is_selected={selected.has(seat)}
            is_tried={seen.has(alone(seat))}
            on.pick={on.pick(seat)}
          />
        } else {
          <div class="unknown" aria-hidden="true">"?"</div>
        }
      </Cell>
      <MishapArrow seat={seat} into={Place { ..place, column: @layout.mishap_column() }}/>
    }
    for mishap in Mishap.all {
      <Cell place={@layout.place_of_mishap(mishap)}>
        <MishapCard mishap={mishap} has_happened={replay.has(mishap)}/>
      </Cell>
    }
  </div>
  <p class="upshot" class.spared={replay.spares_marrows()}>
    if replay.spares_marrows() {
      "The marrows are saved."
    } else {
      "It took all four to flatten the marrows."
    }
  </p>
  if not game.inquiry.is_published { <Key/> }
}

view Key() {
  <ul class="key" aria-label="Key to the board">
    <KeyLine link={:alleged}>"A dotted arrow is only somebody's word for it."</KeyLine>
    <KeyLine link={:real}>
      "A solid one is a true excuse: the record shows that decision falling away."
    </KeyLine>
    <KeyLine link={:imagined}>
      "A crossed one was retracted when you confronted the witness. The cause that they put on a mishap's card is always true, but is no evidence on appeal."
    </KeyLine>
  </ul>
}

view KeyLine(link: Link, children: view()) {
  <li>
    <svg class="sample {link.name}" viewBox="0 0 28 20" aria-hidden="true">
      <Strokes link={link}/>
    </svg>
    children()
  </li>
}

table link_words(link: Link) -> Str {
  :alleged  => "is said to have led to"
  :real     => "led to"
  :imagined => "did not lead to"
}

view ExcuseArrow(seat: Seat, place: Place, seen: [Changes]) {
  asker = game.inquiry.known_excuse(seat) else return
  link = excuse_link(game.inquiry, seen, seat)

  <Arrow
    into={place}
    link={link}
    label="{game.case.name(asker)}'s request {link_words(link)} {game.case.name(seat)}'s decision"
  />
}

view MishapArrow(seat: Seat, into: Place) {
  mishap = game.case.people[seat].deed.direct_mishap() else return

  if not game.inquiry.knows(seat, :what) { return }

  link = mishap_link(game.inquiry, seat, mishap)

  <Arrow
    into={into}
    link={link}
    label="{game.case.name(seat)}'s decision {link_words(link)} this: {happened(mishap)}"
  />
}

// The grid has a narrow column for arrows between each two columns of cards.
view Cell(place: Place, children: view()) {
  <div
    class="cell"
    style.grid-column-start={place.column * 2 + 1}
    style.grid-row-start={place.row + 1}
    style.grid-row-end={place.row + place.rows + 1}
  >
    children()
  </div>
}

view Arrow(into: Place, link: Link, label: Str) {
  <svg
    class="arrow {link.name}"
    viewBox="0 0 28 20"
    role="img"
    aria-label={label}
    style.grid-column-start={into.column * 2}
    style.grid-row-start={into.row + 1}
  >
    <Strokes link={link}/>
  </svg>
}

view Strokes(link: Link) {
  <path class="shaft" d="M1 10H25"/>
  <path d={if link == :imagined { "M9 5l10 10M9 15l10-10" } else { "M20 4l6 6l-6 6" }}/>
}

view Card(seat: Seat, fate: Fate, is_selected: Bool, is_tried: Bool, on.pick) {
  <button class="plain decision {fate.name}" aria-pressed={is_selected} on.click={on.pick()}>
    <Portrait villager={game.case.people[seat].villager}/>
    <span class="words">
      <span class="who">{game.case.name(seat)}</span>
      <span class="deed">{game.case.script(seat).label}</span>
      match fate {
        :changed => <span class="fate">"Changed"</span>
        :knocked_on => <span class="fate">"No longer happens"</span>
        :as_on_the_day if not is_tried => {}
        :as_on_the_day if game.case.day.is_saved_by(alone(seat)) => <span class="stamp saved">
          "Alone: saved"
        </span>
        :as_on_the_day => <span class="stamp flattened">"Alone: flattened"</span>
      }
    </span>
  </button>
}

table icon_of(mishap: Mishap) -> icons.Drawing {
  :runaway_motor   => icons.gauge
  :lost_skirt      => icons.wind
  :open_ring       => icons.fence
  :marrows_outside => icons.tent
}

view MishapCard(mishap: Mishap, has_happened: Bool) {
  <div class="mishap" class.averted={not has_happened}>
    <Icon name={icon_of(mishap)}/>
    <span>
      if has_happened { {happened(mishap)} } else { {averted(mishap)} }
    </span>
    if game.inquiry.known_origin(mishap) is some(origin) {
      <span class="origin">"Cause: {origin_words(origin)}"</span>
    }
  </div>
}
