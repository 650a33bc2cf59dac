// One case, from the accident to the aftermath.
import widgets/tabs
import ../game
import ../rules/changes { Changes, Seat, alone }
import ./aftermath { Aftermath }
import ./board { Board }
import ./findings { Findings }
import ./hearing { Hearing }
import ./opening { Opening }
import ./reenactment { Reenactment }

table Stage    | title: Str {
  witnesses    | "Witnesses"
  reenactments | "Reenactments"
  findings     | "Findings"
  aftermath    | "Aftermath"
}

// Someone who comes back to a case finds it where they left off.
fn stage_reached() -> Stage? {
  if game.inquiry.is_published { return :aftermath }
  if game.inquiry.asked.is_empty() { return none }

  // This goes by the moves, since every finding may have been withdrawn.
  if game.played_moves.any(move => move is :find(_, _)) { return :findings }
  if game.inquiry.record.held.is_empty() { :witnesses } else { :reenactments }
}

pub view Sitting() {
  var stage = stage_reached()
  var witness: Seat = game.case.pilot
  var selected: Changes = []

  // The button that led here has gone, so the focus starts again from the top.
  fn go_to(next: Stage) {
    @stage = next
    Window.focus("sitting")
    Window.scroll_to("top")
  }

  <main id="sitting" tabindex="-1">
    if @stage is some(stage) {
      <tabs.Tabs
        id="stages"
        aria-label="Stages of the inquiry"
        items={Stage.all}
        selected={stage}
        disabled={if game.inquiry.is_published { [] } else { [Int(Stage.aftermath)] }}
        on.select={@stage = value}
      >
        view label(item) { {item.title} }
      </tabs.Tabs>
      <tabs.Panel id="stages">
        match stage {
          :witnesses => <Witnesses witness={edit @witness} on.finish={go_to(:reenactments)}/>
          :reenactments => <Reenactment selected={edit @selected} on.finish={go_to(:findings)}/>
          :findings => <Findings on.publish={go_to(:aftermath)}/>
          :aftermath => <Aftermath
            on.pick={
              @selected = alone(value)
              go_to(:reenactments)
            }
          />
        }
      </tabs.Panel>
    } else {
      <Opening on.begin={go_to(:witnesses)}/>
    }
  </main>
}

view Witnesses(edit witness: Seat, on.finish) {
  <div class="desk">
    <div class="pane"><Hearing witness={edit @witness} on.finish={on.finish()}/></div>
    <section class="sheet pinboard">
      <h2>"What led to what"</h2>
      <Board seen={game.inquiry.record.held} on.pick={@witness = value}/>
    </section>
  </div>
}
