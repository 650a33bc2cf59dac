// Plays a replay as a film, with its commentary and controls.
import icons { Icon }
import ../rules/day { Replay }
import ../story/case { Case }
import ./flight { Frame, duration, ending_of }
import ./scene { Scene }

// How far an arrow key moves the film, in milliseconds. A film's length is a whole number of these,
// or the slider couldn't reach its end.
const slider_step = 50

// It starts when it appears, so give it a new `key` to show another film. `on.end` is sent each
// time that it reaches its last frame.
pub view Player(case: Case, replay: Replay, title: Str, starts_at_end: Bool = false, on.end) {
  var milliseconds = 0
  var is_playing =
    not starts_at_end and not Window.matches_media("(prefers-reduced-motion: reduce)")

  live shortcuts = case.shortcuts_in(replay)
  live ending = ending_of(replay)
  live steps = (duration(@ending) * 1000.0 / F64(slider_step)).ceil().to_int_clamped(0, 1200)
  live length = @steps * slider_step
  live frame = Frame { ending: @ending, seconds: F64(@milliseconds) / 1000.0 }

  fn go_to(time: Int) {
    @milliseconds = min(time, @length)
    if @milliseconds < @length { return }
    @is_playing = false
    on.end()
  }

  fn play_or_pause() {
    if @milliseconds == @length { @milliseconds = 0 }
    @is_playing = not @is_playing
  }

  // Someone who has asked for less motion starts at the end, and can still press Play.
  task skip_if_still {
    if not @is_playing { go_to(@length) }
  }

  task run_film {
    run while @is_playing

    var last_frame = await Window.next_frame()
    loop {
      now = await Window.next_frame()

      // A hidden tab gets no frames, so a long gap counts as a short one.
      go_to(@milliseconds + (now - last_frame).round().to_int_clamped(0, 250))
      last_frame = now
    }
  }

  <figure class="player">
    <Scene replay={replay} shortcuts={@shortcuts} frame={@frame}/>
    <span class="film-title">{title}</span>
    <figcaption>
      <Icon name={icons.megaphone}/><span class="commentary">{@frame.commentary()}</span>
    </figcaption>
    <div class="controls">
      <button
        class="ghost icon"
        aria-label={if @is_playing { "Pause" } else { "Play" }}
        on.click={play_or_pause()}
      >
        <Icon name={if @is_playing { icons.pause } else { icons.play }}/>
      </button>
      <input
        type="range"
        aria-label="Position in the film"
        min="0"
        max={@length}
        step={slider_step}
        value={@milliseconds}
        on.input={
          @is_playing = false
          go_to(value)
        }
      />
      <button class="ghost small" disabled={@frame.is_last()} on.click={go_to(@length)}>
        "Skip to the end"
      </button>
    </div>
  </figure>
}
