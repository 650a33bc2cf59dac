// The first thing that the chair sees of a case: the accident, and what the village makes of it.
import ../game
import ../rules/day { accident }
import ../scene/player { Player }
import ./portrait { Portrait }

pub view Opening(on.begin) {
  live scapegoat = game.case.people[game.case.scapegoat].villager

  <div class="opening">
    <section>
      <p class="kicker">"Upper Dithering Flower Show"</p>
      <h2>"Who flattened the marrows?"</h2>
      <p>
        "At ten past three, a vacuum-powered hovercraft lost its skirt and ran over Mr. Gribble's prize marrows. You are to chair the inquiry."
      </p>
      <div class="rumor">
        <Portrait villager={@scapegoat} mood={:sorry}/>
        <p>
          "The village has already decided that it was " <strong>{@scapegoat.called}</strong> "."
        </p>
      </div>
      <ol>
        <li><strong>"Question"</strong> " the witnesses, to learn who did what."</li>
        <li><strong>"Reenact"</strong> " the day with a decision or two changed."</li>
        <li><strong>"Confront"</strong> " anyone whose excuse doesn't hold up."</li>
        <li><strong>"Publish"</strong> " your findings, and go on living here."</li>
      </ol>
      <button class="primary" on.click={on.begin()}>"Open the inquiry"</button>
    </section>
    <Player case={game.case} replay={accident} title="The day itself"/>
  </div>
}
