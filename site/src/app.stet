import site
import widgets/dialog
import widgets/toasts
import ./game
import ./views/masthead { Masthead }
import ./views/sitting { Sitting }

// The built page works from any folder of a site.
const config = site.Config { base: "./" }

with game.Cases = game.Generator {}

view Page() {
  <div id="top" class="page light">
    <Masthead/>
    <Sitting key={game.number}/>
    <dialog.ConfirmDialog/>
    <toasts.ToastList/>
  </div>
}
