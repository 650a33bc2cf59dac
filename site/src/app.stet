import ./game
import ./rules/changes { Seat }
import ./views/board { Board }
import ./views/hearing { Hearing }
import ./views/opening { Opening }

view Page() {
  <div class="page light">
    <header class="masthead">
      <h1>"The Hovercraft Inquiry"</h1>
      <span class="case-number">"Case {game.number}"</span>
    </header>
    <Sitting key={game.number}/>
  </div>
}

// One case, from the accident to the aftermath.
view Sitting() {
  var has_begun = not game.inquiry.asked.is_empty()
  var witness: Seat = game.case.pilot

  <main>
    if @has_begun {
      <div class="desk">
        <div class="pane"><Hearing witness={edit @witness}/></div>
        <section class="sheet pinboard">
          <header>
            <h2>"What led to what"</h2>
            <p>"A dotted arrow is only somebody's word for it."</p>
          </header>
          <Board on.pick={@witness = value}/>
        </section>
      </div>
    } else {
      <Opening on.begin={@has_begun = true}/>
    }
  </main>
}
