# The Hovercraft Inquiry

A vacuum-powered hovercraft has lost its skirt and flattened the prize marrows, and you chair the village inquiry. It's a game in a web page, made of HTML and SVG, with 9,999 generated cases.

1. **Question** nine witnesses. Their answers pin a chain of shortcuts and favors to the board, but some of their excuses are false. One button asks a witness all their remaining questions.
2. **Reenact** the day with one or two decisions changed, and watch what happens. You have twelve reenactments.
3. **Confront** a witness with a reenactment that catches their excuse out, and they retract it.
4. **Publish** a finding on each person. Until you do, pressing a chosen finding again withdraws it. The parish newsletter then reports the appeals, apologies, resignations and grudges, and what really happened.

The browser keeps your progress in each case, and the **Casebook** lists them, with how you did. `?case=812` in the address opens the same case for anyone. An address with no case in it opens the one that was last played, and gets its number, so that a reload or Back finds the same one.

It's written in Stet, whose pages are experimental. This one has only been tried in Chromium. It needs Node 22.15 or later to build.

    stet run --watch    # serves it at http://127.0.0.1:8080
    stet prove          # proves the claims
    stet test           # runs the tests, a few of them in Chromium
    stet release        # writes the site to site/dist

## Where the brief was open

- **What shows that someone mattered in a pair?** Here it takes two reenactments: one where changing both people saves the marrows, and one that flattens them though the partner was selected, alone or in another pair. They can come in either order. Without the second, anyone could be framed by a pairing with a real culprit.
- **A lost appeal cites the plainest evidence.** That's the person's own reenactment alone, or else a pair whose partner failed alone, or else a pair and the first other pair in which that partner failed. A card's "Alone" stamp always needs that very reenactment.
- **An appeal is about whether someone mattered, and not how.** So a finding of "alone" stands against someone whom the record shows to have mattered only in a pair. They're forced out, which counts as unfair.
- **A decision has to be selected to be shown to matter.** A reenactment isn't evidence against someone whose decision only fell away as a consequence, and doesn't show that they failed as a partner.
- **"Alone" means that changing that one decision saves the marrows.** So where a mishap needed two people, each mattered alone. They mattered in a pair where either would have been enough.
- **The clerk's account** tells of the changed decisions, then those that fell away, and then those that go on without their excuse, each group in the day's order. What fell away begins with "So" after one change, and with "Because of one change or the other," after two.
- **The limit of twelve** isn't in the brief. It's there so that the chair has to choose. Repeats and the unchanged day are free, and so is anything after publishing, which counts for nothing.
- **What may the page tell before publishing?** Only what the inquiry has heard or reenacted, which includes what's said in a retraction. The film of the accident counts as seen, and it has a clue to each shortcut, so the board starts with a blank card for each. A favor gets its card when someone gives it as an excuse. The order in which people made their decisions is no secret.

## Excuses and confrontations

- **The record lists whose decisions fell away,** among those who have owned up, which after publishing is everyone. Once someone's excuse has been heard and the record shows their decision falling away, in either order, that arrow turns solid. A retracted excuse's arrow is crossed, and all others stay dotted until publishing.
- **Anyone whose excuse named someone can be confronted,** once, with any reenactment on the record, until publishing. It uses up no reenactment. The unchanged day has no number on the record, so it can't be put to anyone.
- **A reenactment catches a witness out** when the named person's decision was changed or fell away, and theirs still happened. They then retract, give their real reason, and tell how the mishap at the end of their arrows came about, naming nobody. That stays on the mishap's card, and is no evidence on appeal.
- **Otherwise they stand firm,** in words that are the same for everyone. The clerk gives the first reason that applies: their own decision was changed, it fell away, or the named person's still happened.
- **A false excuse stands** unless it was retracted, even if it was never heard. **A witness is wronged** if they were confronted and their excuse was true. Each counts one against the chair, as blaming an innocent does.
- **A wronged witness resents the chair,** in place of any other grudge. Someone named in a standing excuse resents that liar, unless they hold another grudge. Of two liars, it's the one who comes first in the newsletter.
- **An inquiry that was published before there were confrontations keeps its newsletter,** in which excuses count for nothing. One that was left unfinished goes on under these rules. A save tells them apart by its last move, which was `"publish"` and is now `"publish_report"`.
- **The older page can't read the new moves.** If one is still open in a tab, it takes such a case for a damaged one, so reload it before playing on.

## The casebook

- **It has a line for each case with a saved move,** finished or not. "Open the inquiry" isn't a move. A case that a damaged save lost has none until it's played again.
- **A line gives** the case's number, with "Current" on the open one, its headline, the reenactments on its record, how many were treated fairly, and how many false excuses were caught. It never disagrees with the newsletter, so repeats and anything after publishing don't count.
- **An unfinished case is "Adjourned",** with dashes for fairness and for excuses, since either figure would give its secrets away. One that was published before there were confrontations has a dash for excuses, even if it had none to catch.
- **The best come first:** most treated fairly, then most false excuses caught, then the lowest number. "None to catch" counts as 0, and a dash comes after every number. So the adjourned cases come last, by number.
- **Pressing a line opens its case** at the stage that it had reached, and Back returns. The open case's line only closes the list, as do Escape and "Close".
- **Neither looking nor opening saves anything.** So a plain address still opens the case that was last played, and the notice of a damaged save stays.
- The list follows moves in other tabs, and catches up with any that were made while its own was asleep.

## Saving, and other tabs

- **Every move that can't be saved says so,** even if the last notice was dismissed. The game goes on, and once there's room, the next move in any case saves all that tab's moves and keeps other tabs'. A reload before then loses them.
- **If another tab has moved in the same case meanwhile, its saved moves stand.** The unsaved ones in that case are dropped, with a notice that stays until it's dismissed. So they are if that case has gone from the save.
- **A tab that wakes shows the inquiry as it's saved.** Each move looks at the save first too. One that's no longer allowed isn't made, and the page says so.
- **If the inquiry changes while you're being asked whether to publish,** nothing is published, and the page says why by the time that you've answered. Any move in that case counts as a change.
- **If moves that the page had shown are gone,** it goes to the stage that the saved inquiry has reached, as a reload would, with no film up and nobody selected. While another tab only adds moves, it stays at its own stage.

## A damaged save

- **Only a case with an unreadable move, or whose number is there twice, starts again,** from its beginning. A seat or a pair that can't be makes a move unreadable. Every other case opens as it was left.
- **If the text can't be split into cases, they all start again.** That's so of any text that isn't JSON, such as a save that was cut short, and of a save with no list of cases.
- **A notice says which cases were lost,** until the next move in any case. That move keeps the whole damaged text under `hovercraft-inquiry.unread`, or under a numbered key after it if that's taken.
- If a case's own number can't be read, or is outside 1 to 9,999, the notice says that a game was lost. If only the number of the latest case can't be, nothing is lost, and a plain address opens case 45.
- A page that was open before the damage keeps the games that it had, and saves them again if it moves before another tab does.

## Limits

- A save that's cut short loses every case, and damage that leaves a valid save goes unnoticed.
- An open page keeps a damaged case only if it moves before another tab does. Otherwise it loses that case too, with no notice of its own.
- A page from before confrontations can undo newer moves, and a browser's crash can undo the last minute's.
- The reenactments need 340 px, and in a narrow window their bar can cover the focused card.

## The rules that it keeps

### Proved

These hold for any case and any moves, and not just for the generated cases. They're about what the game works out. What the page draws, whether its words are right, and what the browser really keeps are only tested, and the known faults are under "Limits".

**Reenactments**

- Unchanged, a reenactment has the same decisions and mishaps as the accident.
- A reenactment changes the selected decisions, those that came from them by a chain of favors, and no others.
- A mishap is averted just when those decisions include its one cause, one of two that were both needed, or both of two that each did enough. Bad luck is never averted.
- The marrows are saved just when a mishap is averted, and a second change never undoes that. The ending that's chosen for the film is the one over the marrows just when they aren't saved.

**Moves**

- A witness answers just when they've been summoned, once for each question, and says what before why. Until publishing, a move summons someone just when it draws an answer that names them.
- A new reenactment of decisions that have come out goes on the record, unless that has twelve already. No other move alters the record.
- A finding on someone who has owned up is entered against them, and no other move alters theirs.
- A witness can be confronted just when their excuse has been heard and named someone, once, and with a reenactment that's on the record. No other move alters what was put to them, and whoever was named stays in the inquiry.
- No move alters the case, and none alters anything once the findings are published.

**Saves**

- An inquiry that's opened from a save has no answer, reenactment, confrontation or finding that wasn't saved. It's published just when the save says so, and by the same rules: today's, or the old ones from before confrontations.
- A new move goes at the end of its own case's list, and leaves every other case alone. That the list then reaches the browser's storage, or the page says that it hasn't, is only tested.
- When a tab takes in a changed save, each case begins with the moves that are saved for it. A case keeps its unsaved moves just when its saved ones haven't changed, and any that loses them is picked out for a notice. Hearing of the change, reading the text and showing the notice are only tested.
- Once a damaged save has been split into entries, a case is lost just when its own entry can't be read, or it has more than one. Every other case keeps its own moves. Reading the text, noticing the damage and saying what was lost are only tested.
- Only a move changes the saved games, and the casebook makes none. That a case makes no move by itself as it opens is only tested.
- A report is published only after a yes in a dialog and a check for changes that finds none, and always by today's rules. What the dialog asks, what the check compares and that it comes after the yes are only tested.

The last two rest on Stet's experimental model of a page.

**Confrontations**

- A witness retracts just when the reenactment that was put to them catches them out, so nobody with a true excuse ever does. Otherwise they stand firm, for the first of the clerk's reasons that applies.
- How a mishap came about is told just when a witness whose deed belongs to it has retracted, and what's told is true. That it's the mishap at the end of their arrows is only tested, in all 9,999 cases.
- The decisions that count as having fallen away are just those that did, among people who have owned up.
- Until publishing, an excuse's arrow is crossed just when it was retracted. Otherwise it's solid just when that decision fell away in a reenactment that the chair has seen. An arrow into a mishap stays dotted. Which reenactments count as seen is only tested.

**The aftermath**

- A blamed person wins their appeal just when the inquiry's reenactments fail to show that they mattered. They show it if that person's change saved the marrows alone, or with a partner who was selected in any reenactment that flattened them.
- Someone who loses an appeal loses their post if they were found to have mattered alone, and has to apologize if in a pair. Nobody else is punished.
- Nobody is made to resign or to apologize for the accident if their decision made no difference, alone or in any pair.
- Someone is treated fairly just when the finding on them is the true one, and isn't overturned on appeal.
- An excuse stands just when it's false and wasn't retracted, and a witness is wronged just when they were confronted over a true one. By the old rules there's neither, and no retraction to report.
- Each of the nine holds the first of these grudges that applies, or else none:
  1. against the chair, if they were wronged, left in doubt, blamed though innocent, or forced out unfairly;
  2. against an accomplice who escaped, if they themselves were punished;
  3. against the first liar whose standing excuse names them.
- If everyone is treated fairly, no excuse stands and nobody is wronged, none of the nine holds a grudge. The chair is honored just then, and is ousted if fewer than five were treated fairly.
- The newsletter has a story on each of the nine, which follows these rules from the inquiry's own findings, record and confrontations. Confrontations never affect an appeal or a punishment.

**The casebook**

- Of the saved games that it's given, it lists just the cases that have a move, once each, and the best first.
- Each line goes by its own case's moves, and counts the reenactments on that record. An unfinished case has no score.
- A published case's score agrees with its newsletter's nine stories, on the chair's standing, the number treated fairly and the false excuses caught. The figure for excuses is left out just when it was published by the old rules.

**Secrets**

- Until publishing, these tell nothing that the inquiry hasn't heard or seen: the clerk's account of each reenactment and remark on it, the names under "Fell away", the words of each confrontation, the draft report, and the board's arrows for excuses and causes of mishaps. That is, they're the same in any two inquiries that have heard and seen the same, as `Inquiry.looks_like` defines it.
- The board's layout tells just one thing more, which is how many shortcuts lead to each mishap. The film of the accident has a clue to each of those.
- A failed confrontation tells nothing new, not even whether the excuse was true. That's proved when the person named in the excuse has owned up, or their decision couldn't have fallen away. That one of those is always so is only tested, in all 9,999 cases.

### Only tested

- **In all 9,999 cases:**
  - The number gives the case that it always has. Fingerprints cover who did what, the excuses, the sightings and the real causes, but not the wording.
  - Questioning reaches all nine people, and someone mattered alone, someone in a pair and someone not at all.
  - A careful chair, who sees only the testimony and their own twelve reenactments, can tell "alone" from "in a pair" from "no difference", treat all nine fairly, catch every liar, wrong nobody and be honored.
  - One inquiry that's published by the old rules has the headline, stories and grudges that it had before, by their fingerprints.
  - A liar who retracts gives their real reason, and their words on the mishap are true and name nobody.
  - A report with fair findings says only what's true of those whom it names, by the test's own reading of each wording.
- **The clerk's account,** of every reenactment in drawn cases, fully or partly heard: whom it mentions, in what order, and that each cause that it gives is true.
- **The words on appeals,** in drawn cases and records: the clerk names everyone whom a reenactment counts against, and nobody who could appeal, and a lost appeal cites reenactments that show it.
- **That the rest of the page keeps the secrets.** In eleven inquiries, the page's whole markup is the same for the real case as for a twin with other secrets: every word, shape, class, style and attribute, but for the case's number and the data tables' random ids. It's compared for each witness, each choice of reenactment to confront them with, each card selected alone and with its neighbor, four moments of each film, each finding on everyone heard, the casebook, and the other two dialogs. In one, a liar and an honest witness have both stood firm, and they swap in the twin. In three, the cards' places are compared too. A leak that shows only in some other state would get past that. The case is worked out in the browser, so nothing hides it from someone who reads the code.
- **Saves:** that replaying a list of moves leaves out none that was allowed, that a save from the first version still opens, that two tabs share one, that in drawn sessions with full storage each of their moves is saved or has its notice, that in drawn saves each game is kept with its own moves or said to be lost, that the sound cases in a damaged one open and are saved as if the others had never been there, that the page goes back to its opening if the save is cleared, and that from any stage it shows what a new tab would once its moves have been replaced or dropped.
- **A tab that slept,** for each kind of move against each kind that it missed: that it wakes looking like one that heard, that its move is saved or refused with a notice, and that it publishes only the report that it showed.
- **The casebook on the page:** that in sixteen drawn inquiries each line reads as its own newsletter and record do, that it follows other tabs and leaves out lost cases, what pressing a line does, and that 300 cases work by keys and on a phone.
- That each place in a tab's history keeps its case, through reloads and moves in other tabs.
- Whom an answer names, which accomplice is resented if several escaped, Mr. Gribble's grudge, the newsletter's totals, and the rest of what becomes of the chair.
- That the stakes are told before a confrontation, that backing out changes nothing, and that the button for the remaining questions only asks those.
- **The page itself:** the board, the film, the record, the report and the newsletter, a confrontation by keys alone, and a phone's width. An unchanged reenactment's film is compared with the accident's at five moments.

## The code

| In site/src | What it has |
|-|-|
| rules/ | Reenacting a day, the record and its appeals, excuses, the verdict, and the inquiry's moves |
| story/ | The cast, the case generator, and the words of the testimony, the report and the newsletter |
| scene/ | The hovercraft's flight, the drawings and the film player |
| views/ | The four stages of the inquiry, the casebook, and their page tests |
| game.stet | Which case is open, and saving |
| progress.stet | The saved and unsaved moves, and what becomes of them when the save changes |
| warnings.stet | The notices of moves that didn't reach the save |
| casebook.stet | Which cases are listed, their figures and their order |
| salvage.stet | Reading a damaged save one case at a time |
| damage.tests | The tests of the page on damaged saves |
| saving.tests | The tests of moves that couldn't be saved |
| waking.tests | The tests of a tab that missed a change to the save |
| following.tests | The tests of a page whose moves have gone from the save |
| history.tests | The test of reloads, Back and Forward |
| secrecy.tests | The test of the page against twins of its cases |
| inspection.stet | Hands the page's markup to that test, and does nothing otherwise |

A saved game is a case's number and a list of moves. So a change to what `generate` draws, or to the lists that it draws from, changes the cases behind people's saves and links. story/fingerprints.tests fails if that happens, and the cure is to undo the change. story/back_issues.tests does the same for the wording of newsletters that were published by the old rules.

It uses Stet's look, icons, tabs, dialogs, toasts and data table. It leaves out extra/tree_view, since the board's chains branch and join again, and extra/zoomable, since the film is only there to be watched whole. The notice of a damaged save is the look's alert and not a toast, since it has to stay until the next move. The notice of a failed save is a toast and not the slot's own, which doesn't come back once it's dismissed. It's always light, as the show was in the afternoon.
