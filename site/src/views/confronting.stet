// Where the chair chooses a reenactment to put to a witness.
import icons { Icon }
import widgets/dialog
import ../game
import ../rules/changes { Changes, Seat }
import ../story/account { fallen_names, names_of }

pub view Confronting(seat: Seat, on.confront) {
  var is_choosing = false

  name = game.case.name(seat)

  if game.inquiry.record.held.is_empty() {
    <p class="need">
      "To confront {name} about that excuse, you first need a reenactment on the record."
    </p>
    return
  }

  <button class="confront" on.click={@is_choosing = true}>
    <Icon name={icons.gavel}/>"Confront {name}"
  </button>
  if @is_choosing {
    <Choice
      seat={seat}
      on.close={@is_choosing = false}
      on.choose={
        game.play(:confront(seat, value))
        on.confront()
      }
    />
  }
}

// It can't be undone, so nothing is chosen to begin with, and choosing takes a second press.
view Choice(seat: Seat, on.close, on.choose: Changes) {
  var chosen: Changes? = none

  name = game.case.name(seat)
  named = game.case.name(game.inquiry.known_excuse(seat) else return)

  <dialog.Dialog aria-label="Confront {name}" aria-describedby="stakes" on.close={on.close()}>
    <h2>"Confront {name}?"</h2>
    <ul id="stakes" class="stakes">
      <li>"You get one try, and it uses up no reenactment."</li>
      <li>
        "{name} will retract if, in the one that you choose, {named}'s decision was changed or fell away, and {name}'s still happened."
      </li>
      <li>
        "Otherwise {name} will stand firm. A false excuse that stands counts against you. So does confronting an honest witness, who will resent it."
      </li>
    </ul>
    <form on.submit={if @chosen is some(changes) { on.choose(changes) }}>
      <fieldset>
        <legend>"Which reenactment?"</legend>
        for at, changes in game.inquiry.record.held key at {
          <label>
            <input
              type="radio"
              name="reenactment"
              checked={@chosen == changes}
              on.change={@chosen = changes}
            />
            <span>
              <strong>"Reenactment {at + 1}"</strong>
              " "
              <small>
                "Changed: {names_of(game.case, changes)}. Fell away: {fallen_names(game.inquiry, changes)}."
              </small>
            </span>
          </label>
        }
      </fieldset>
      <footer>
        <button type="button" on.click={on.close()}>"Back out"</button>
        <button class="primary" disabled={@chosen is none}>"Put it to {name}"</button>
      </footer>
    </form>
  </dialog.Dialog>
}
