import ./game
import ./rules/changes { Seat }
import ./views/hearing { Hearing }
import ./views/opening { Opening }

view Page() {
  <div class="page light">
    <header class="masthead">
      <h1>"The Hovercraft Inquiry"</h1>
      <span class="case-number">"Case {game.number}"</span>
    </header>
    <Sitting key={game.number}/>
  </div>
}

// One case, from the accident to the aftermath.
view Sitting() {
  var has_begun = not game.inquiry.asked.is_empty()
  var witness: Seat = game.case.pilot

  <main>
    if @has_begun {
      <div class="pane"><Hearing witness={edit @witness}/></div>
    } else {
      <Opening on.begin={@has_begun = true}/>
    }
  </main>
}
