// Where the chair picks decisions to change, and watches the day go by again.
import icons { Icon }
import widgets/toasts
import ../game
import ../rules/changes { Changes, Seat, toggled }
import ../rules/day { Replay, accident }
import ../rules/record { most_reenactments }
import ../scene/exhibits { Marrow }
import ../scene/player { Player }
import ../story/account { differences, names_of, remark }
import ./board { Board }
import ./record_table { RecordTable }

// `count` numbers the showings, so that the same film can be shown twice running.
data Showing { changes: Changes, count: Int, is_new: Bool, has_ended: Bool = false }

pub view Reenactment(edit selected: Changes, on.finish) {
  var showing: Showing? = none

  live replay = game.case.day.reenact(@showing?.changes else [])

  // A result is kept back until its film has ended.
  live seen = game.inquiry.record.held.filter(changes => {
    not (@showing is some(film) and film.is_new and not film.has_ended and film.changes == changes)
  })

  live on_board = if @showing is some(film) and @selected.is_empty() {
    if film.has_ended { @replay } else { Replay { ..@replay, mishaps: accident.mishaps } }
  } else {
    accident
  }

  fn pick(seat: Seat) {
    @selected = toggled(@selected, seat)
      else return toasts.show("Only two decisions can change at once. Let go of one first.")
  }

  fn show(changes: Changes) {
    is_new = game.inquiry.allows(:reenact(changes))
    game.play(:reenact(changes))

    // The move may have been refused, if another tab has held the last reenactment.
    if not can_watch(changes) { return }
    @showing = Showing { changes, count: (@showing?.count else 0) + 1, is_new }
    @selected = []
    Window.focus("film")
  }

  <div class="desk">
    <section class="sheet pinboard">
      <Planner selected={@selected} on.reenact={show(@selected)}/>
      <Board replay={@on_board} selected={@selected} seen={@seen} on.pick={pick(value)}/>
    </section>
    <div class="pane screening">
      <div id="film" tabindex="-1">
        <Player
          key={@showing?.count else 0}
          case={game.case}
          replay={@replay}
          title={title_of(@showing?.changes)}
          starts_at_end={@showing is none}
          on.end={if edit @showing is some(film) { film.has_ended = true }}
        />
      </div>
      if @showing is some(film) {
        <Account changes={film.changes} has_ended={film.has_ended}/>
      }
      if not @seen.is_empty() and not game.inquiry.is_published {
        <button class="ghost onward" on.click={on.finish()}>
          "On to the findings" <Icon name={icons.arrow_right}/>
        </button>
      }
    </div>
    <RecordTable seen={@seen} on.watch={show(value)}/>
  </div>
}

// Once the findings are out, the chair can try anything, off the record.
fn can_watch(changes: Changes) -> Bool {
  game.inquiry.is_published
    or game.inquiry.record.has(changes)
    or game.inquiry.allows(:reenact(changes))
}

fn title_of(shown: Changes?) -> Text {
  changes = shown else return "The day itself"
  if changes.is_empty() { return "Nothing changed" }
  if not game.inquiry.record.has(changes) { return "Off the record" }
  "Reenactment {game.inquiry.record.number_of(changes)}"
}

fn prompt(selected: Changes) -> Text {
  if not can_watch(selected) { return "The stand-in marrows have run out." }
  if not selected.is_empty() {
    return "What if {names_of(game.case, selected)} had acted differently?"
  }

  if game.inquiry.is_published { return "Try anything you like, off the record." }
  if game.inquiry.record.remaining() == 0 { return "That was the last one. On to your findings." }
  if game.inquiry.summoned.any(seat => game.inquiry.has_confessed(seat)) {
    "Pick one or two decisions to change."
  } else {
    "First ask a witness what they did."
  }
}

view Planner(selected: Changes, on.reenact) {
  <div class="planner">
    <div>
      <h2 aria-live="polite">{prompt(selected)}</h2>
      if not game.inquiry.is_published { <Allowance/> }
    </div>
    <button
      class="primary"
      disabled={selected.is_empty() or not can_watch(selected)}
      on.click={on.reenact()}
    >
      <Icon name={icons.clapperboard}/>
      if not selected.is_empty() and game.inquiry.record.has(selected) {
        "Watch again"
      } else {
        "Reenact"
      }
    </button>
  </div>
}

// The Scouts have made a stand-in marrow for each reenactment.
view Allowance() {
  remaining = game.inquiry.record.remaining()

  <p class="allowance">
    <svg viewBox="0 0 {most_reenactments * 44} 70" aria-hidden="true">
      for i in 0..most_reenactments {
        <g
          class.spent={i >= remaining}
          transform="translate({i * 44 + 34} 34) rotate(-70) scale(0.85)"
        >
          <Marrow/>
        </g>
      }
    </svg>
    <span>"{remaining.with_noun("reenactment", "reenactments")} left"</span>
  </p>
}

view Account(changes: Changes, has_ended: Bool) {
  <section class="sheet account" aria-live="polite">
    <p class="differences">{differences(game.inquiry, changes).join(" ")}</p>
    if has_ended {
      <p class="remark">
        if game.case.day.is_saved_by(changes) {
          <strong class="saved">"The marrows are saved."</strong>
        } else {
          <strong class="flattened">"The marrows are flattened."</strong>
        }
        if game.inquiry.record.has(changes) { " {remark(game.case, game.inquiry.record, changes)}" }
      </p>
    }
  </section>
}
