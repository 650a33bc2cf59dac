// The page's title, and the buttons that are always there.
import browser
import icons { Icon }
import widgets/dialog
import widgets/toasts
import ../game
import ../rules/record { most_reenactments }

pub view Masthead() {
  var is_explaining = false

  <header class="masthead">
    <h1>"The Hovercraft Inquiry"</h1>
    <span class="case-number">"Case {game.number}"</span>
    <div class="tools">
      <button class="ghost" on.click={@is_explaining = true}>
        <Icon name={icons.book_open}/>"Rules"
      </button>
      <button class="ghost" on.click={share()}><Icon name={icons.link}/>"Share"</button>
      <button class="ghost" on.click={new_case()}><Icon name={icons.dices}/>"New case"</button>
    </div>
  </header>
  if @is_explaining { <Rules on.close={@is_explaining = false}/> }
}

action share() {
  skip if running

  link = "{window.origin}{window.location.pathname}?case={game.number}"
  if await Clipboard.write(link) {
    toasts.show("Copied a link to this case. It gives nothing away.", kind: :success)
  } else {
    toasts.show("This browser wouldn't copy the link, which is {link}", duration: 20s)
  }
}

action new_case() {
  overlap if running

  left = game.number
  is_unfinished = not game.inquiry.asked.is_empty() and not game.inquiry.is_published
  game.open_new_case()
  if is_unfinished and await toasts.show_with_button("Case {left} is adjourned.", "Go back to it") {
    game.open_case(left)
  }
}

view Rules(on.close) {
  <dialog.Dialog aria-label="Standing orders" on.close={on.close()}>
    <h2>"Standing orders"</h2>
    <ol>
      <li>
        "Nine people each made one decision. Witnesses are truthful about what they did, but not always about why, and their opinions are worth nothing."
      </li>
      <li>
        "A reenactment changes the one or two decisions that you pick, and whatever came of them. Everything else goes as it did on the day."
      </li>
      <li>
        "The Scouts have made stand-in marrows for {most_reenactments} reenactments, which is always enough if you're careful. Watching one again is free."
      </li>
      <li>
        "Someone "
        <strong>"mattered alone"</strong>
        " if changing just their decision saves the marrows."
      </li>
      <li>
        "Otherwise they "
        <strong>"mattered in a pair"</strong>
        " if changing theirs and a partner's saves the marrows, but changing only the partner's doesn't."
      </li>
      <li>
        "A pair that saved the marrows counts against someone if you picked their partner in any reenactment that flattened them, alone or in a pair, earlier or later. A decision that only fell away counts for nothing."
      </li>
      <li>
        "Anyone you blame wins an appeal, unless your own reenactments show that they mattered, alone or in a pair. Being right isn't enough."
      </li>
    </ol>
    <button class="primary" on.click={on.close()}>"Quite so"</button>
  </dialog.Dialog>
}
