// The page's title, and the buttons that are always there.
import browser
import icons { Icon }
import widgets/dialog
import widgets/toasts
import ../game
import ../rules/record { most_reenactments }
import ./casebook { Casebook }

pub view Masthead() {
  var is_explaining = false
  var is_browsing = false

  <header class="masthead">
    <h1>"The Hovercraft Inquiry"</h1>
    <span class="case-number">"Case {game.number}"</span>
    <div class="tools">
      <button class="ghost" on.click={@is_explaining = true}>
        <Icon name={icons.book_open}/>"Rules"
      </button>
      <button class="ghost" on.click={share()}><Icon name={icons.link}/>"Share"</button>
      <button class="ghost" on.click={@is_browsing = true}>
        <Icon name={icons.library}/>"Casebook"
      </button>
      <button class="ghost" on.click={new_case()}><Icon name={icons.dices}/>"New case"</button>
    </div>
  </header>
  if @is_explaining { <Rules on.close={@is_explaining = false}/> }
  if @is_browsing { <Casebook on.close={@is_browsing = false}/> }
}

action share() {
  skip if running

  link = "{window.origin}{window.location.pathname}?case={game.number}"
  if await Clipboard.write(link) {
    toasts.show("Copied a link to this case. It gives nothing away.", kind: :success)
  } else {
    toasts.show("This browser wouldn't copy the link, which is {link}", duration: 20s)
  }
}

action new_case() {
  overlap if running

  left = game.number
  is_unfinished = not game.inquiry.asked.is_empty() and not game.inquiry.is_published
  game.open_new_case()
  if is_unfinished and await toasts.show_with_button("Case {left} is adjourned.", "Go back to it") {
    game.open_case(left)
  }
}

view Rules(on.close) {
  <dialog.Dialog aria-label="Standing orders" on.close={on.close()}>
    // With the focus on the button, it would open scrolled to the end.
    <h2 tabindex="-1" autofocus>"Standing orders"</h2>
    <ol>
      <li>
        "Nine people each made one decision. Witnesses are truthful about what they did, but not always about why, and their opinions are worth nothing. One button asks a witness all their remaining questions."
      </li>
      <li>
        "A reenactment changes the one or two decisions that you pick, and whatever came of them. Everything else goes as it did on the day."
      </li>
      <li>
        "The Scouts have made stand-in marrows for {most_reenactments} reenactments, which is always enough if you're careful. Watching one again is free."
      </li>
      <li>
        "Someone "
        <strong>"mattered alone"</strong>
        " if changing just their decision saves the marrows."
      </li>
      <li>
        "Otherwise they "
        <strong>"mattered in a pair"</strong>
        " if changing theirs and a partner's saves the marrows, but changing only the partner's doesn't."
      </li>
      <li>
        "A pair that saved the marrows counts against someone if you picked their partner in any reenactment that flattened them, alone or in a pair, earlier or later. A decision that only fell away counts for nothing on appeal."
      </li>
      <li>
        "Anyone you blame wins an appeal, unless your own reenactments show that they mattered, alone or in a pair. Being right isn't enough."
      </li>
      <li>
        "The record lists whose decisions fell away, among those who have owned up. That shows their excuse to be true, so once you've heard it, its arrow turns solid."
      </li>
      <li>
        "Until you publish, you can "
        <strong>"confront"</strong>
        " anyone whose excuse named someone, once each, with any reenactment on the record. It uses none up. It "
        <strong>"catches them out"</strong>
        " if the named person's decision was changed or fell away, and theirs still happened. Otherwise they stand firm, honest or not."
      </li>
      <li>
        "Someone who is caught out retracts, and their arrow is crossed. They also tell how the mishap at the end of their arrows came about, naming nobody. That's always true, but it's no evidence on appeal."
      </li>
      <li>
        "A false excuse "
        <strong>"stands"</strong>
        " unless it's retracted, even if you never heard it, and the person it names will resent the liar. A witness is "
        <strong>"wronged"</strong>
        " if you confront them over a true excuse, and will resent you."
      </li>
      <li>
        "Each standing excuse and each wronged witness counts one against you, as blaming an innocent does. To be honored, you need nine fair outcomes and none of these."
      </li>
    </ol>
    <button class="primary" on.click={on.close()}>"Quite so"</button>
  </dialog.Dialog>
}
