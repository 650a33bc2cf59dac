import site
import widgets/dialog
import widgets/toasts
import ./game
import ./inspection
import ./views/losses { Losses }
import ./views/masthead { Masthead }
import ./views/sitting { Sitting }

// The built page works from any folder of a site.
const config = site.Config { base: "./" }

// Publishing can't be undone, so the page always asks first, and checks that the inquiry hasn't
// changed. And it's always by today's rules.
claim before game.play(move) { move != :publish_report or dialog.confirm returned true }
claim before game.play(move) { move != :publish_report or game.has_changed returned false }
claim before game.play(move) { move != :publish_by_old_rules }
claim never uses Storage.set except [game.play]

// Moves are only made inside a case, so looking at the casebook or opening a case saves nothing.
claim never uses game.play except [Sitting]

with game.Cases = game.Generator {}
with inspection.Inspector = inspection.NoInspector {}

view Page() {
  <div id="top" class="page light">
    <Masthead/>
    <Losses/>
    // No stage, witness or film outlasts the moves that it came from, or it could tell a secret.
    <Sitting key={(game.number, game.rewrites)}/>
    <dialog.ConfirmDialog/>
    <toasts.ToastList/>
  </div>
}
