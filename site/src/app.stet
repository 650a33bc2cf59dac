import widgets/dialog
import widgets/toasts
import ./game
import ./views/sitting { Sitting }

view Page() {
  <div id="top" class="page light">
    <header class="masthead">
      <h1>"The Hovercraft Inquiry"</h1>
      <span class="case-number">"Case {game.number}"</span>
    </header>
    <Sitting key={game.number}/>
    <dialog.ConfirmDialog/>
    <toasts.ToastList/>
  </div>
}
