# The Hovercraft Inquiry

A vacuum-powered hovercraft has lost its skirt and flattened the prize marrows, and you chair the village inquiry. It's a puzzle about causes: by asking what would have happened if each person had acted differently, you learn who mattered alone, who mattered only in a pair, and who made no difference. The game is a web page made of HTML and SVG, with 9,999 generated cases.

## Run it

It's written in Stet, and needs Node 22.15 or later to build.

    stet run --watch    # serves it at http://127.0.0.1:8080
    stet prove          # proves the claims
    stet test           # runs the tests, a few of them in Chromium
    stet release        # writes the site to site/dist

## Play it

You question nine witnesses, reenact the day with one or two decisions changed, confront those whose excuses don't hold up, and publish a finding on each person. The parish newsletter then tells how fair you were. The browser keeps your progress, and the "Casebook" lists your cases.

Here's a short inquiry into case 42.

1. Go to http://127.0.0.1:8080/?case=42, and press "Open the inquiry".
2. Press Desmond, and then "Ask all remaining questions". Do the same for Young Kevin and Big Sandra. Desmond and Kevin give the same excuse: "I'd spent the morning under Big Sandra's piano."
3. Under "Reenactments", press Big Sandra's card, and then "Reenact". Once the film has ended, the clerk's account reads:

   > Big Sandra leaves the piano where it is. So Desmond parks the van in the field. Young Kevin now has no excuse, and does the same thing anyway.
   >
   > The marrows are saved. That shows that Big Sandra mattered alone.

4. Under "Witnesses", press Young Kevin and "Confront Young Kevin". Choose "Reenactment 1", and put it to him. He says, "All right, it was nothing to do with Big Sandra. Please don't tell my mum."
5. Under "Findings", press "Mattered alone" beside Big Sandra, and publish the report. She resigns. But you've treated only 1 of 9 fairly, so the headline is "Inquiry Into Inquiry Demanded".

## What's proved, and what's only tested

**What the game works out is proved,** for any case and any moves. That covers how a reenactment goes, which moves are allowed, who retracts, who wins an appeal, the casebook's figures, and which moves a save keeps. It's also proved that the clerk, the confrontations and the draft report give nothing away before you publish.

**What the page draws, whether its words are right, and what the browser really keeps are only tested.** So is the case generator, though in all 9,999 cases. Questioning always reaches all nine people, of whom someone mattered alone, someone in a pair and someone not at all. A careful chair, who sees only the testimony and their own reenactments, can always be honored.

Below, each rule is listed as one or the other.

## The rules

### Questions and findings

These are proved:

- A witness answers once they've been summoned, once for each question, and says what before why. Until publishing, it takes an answer that names someone to summon them, and they then stay in the inquiry.
- A decision can be reenacted or judged once that person has owned up to it.
- No move alters the case, and none alters anything once the findings are published.
- Publishing takes a yes in a dialog, and a check for changes that finds none. This rests on Stet's experimental model of a page.

These are only tested:

- One button asks a witness all their remaining questions, and does nothing else.
- Pressing a chosen finding again withdraws it.
- The dialog before publishing warns that it's final, and of anyone who has no finding. The check for changes comes after the yes.
- Each answer names the person whom it summons, and a report with fair findings says only what's true.

### Reenactments

These are proved:

- A reenactment changes the selected decisions and no others, except that those that came from them by a chain of favors *fall away*. Unchanged, it's the accident.
- A mishap is averted just when those decisions include its one cause, one of two that were both needed, or both of two that each did enough. Bad luck is never averted.
- The marrows are saved just when a mishap is averted, and a second change never undoes that. The film's ending is chosen to match.
- The record holds twelve reenactments, so that the chair has to choose. Repeats and the unchanged day take no room.
- The record's list of what fell away has just the decisions that did, among those who have owned up. After publishing, that's everyone.

These are only tested:

- The clerk tells of the changed decisions, then those that fell away, and then those that go on without their excuse, each group in the day's order. What fell away begins with "So" after one change, and with "Because of one change or the other," after two.
- The clerk's remark names everyone whom a reenactment counts against, and nobody who could appeal.
- A card has an "Alone" stamp only once that very reenactment has been held.
- After publishing, you can reenact anything, off the record.

### Confrontations

These are proved:

- A witness can be confronted once, when their excuse has been heard and named someone, with any reenactment on the record. That uses none up. The unchanged day has no number on the record, so it can't be put to anyone.
- They retract just when the named person's decision was changed or fell away, and theirs still happened. So nobody with a true excuse ever does.
- Otherwise they stand firm, for the first of these reasons that applies: their own decision was changed, it fell away, or the named person's still happened.
- A retraction, and nothing else, reveals how the mishap that their deed belongs to came about, and that's always true.
- Until publishing, an excuse's arrow is crossed if it was retracted, solid if that decision fell away in a reenactment that the chair has seen, and otherwise dotted. An arrow into a mishap stays dotted.

These are only tested:

- The stakes are told first, and backing out changes nothing.
- Whoever retracts gives their real reason, and tells of the mishap at the end of their arrows, naming nobody. That stays on the mishap's card.
- A new reenactment counts as seen once its film has ended, or you've left it.

### The aftermath

These are proved:

- Someone *mattered alone* if changing just their decision saves the marrows, so where a mishap needed two people, each mattered alone. Otherwise they *mattered in a pair* if it saves them with a partner whose change isn't enough by itself.
- A blamed person wins their appeal just when the record fails to show that they mattered, in either way. It shows that if their change saved the marrows alone, or with a partner who was selected in any reenactment that flattened them, earlier or later. Without that failure, anyone could be framed by a pairing with a real culprit. A decision that only fell away is no evidence, and nor is a confrontation.
- Whoever loses an appeal loses their post if they were found to have mattered alone, and apologizes if in a pair, whichever was true. Nobody else is punished, and so never anyone who made no difference.
- Someone is *treated fairly* just when the finding on them is the true one, and isn't overturned.
- A false excuse *stands* unless it was retracted, even if it was never heard. A witness is *wronged* if they were confronted over a true one.
- The newsletter has a story on each of the nine, who holds the first of these grudges that applies, or else none:
  1. against the chair, if they were wronged, left in doubt, blamed though innocent, or forced out though they only mattered in a pair;
  2. against an accomplice who escaped, if they themselves were punished;
  3. against the first liar in the newsletter whose standing excuse names them.
- The chair is *honored* just when all nine are treated fairly, no excuse stands and nobody is wronged, and then none of them holds a grudge. A chair who treats fewer than five fairly is ousted.
- Excuses count for nothing in an inquiry that was published before there were confrontations. Its save has the move `"publish"`, and the page now only makes `"publish_report"`.

These are only tested:

- Each fair outcome counts one for the chair. Each blamed innocent, standing excuse and wronged witness counts one against.
- A lost appeal cites the plainest evidence. That's the person's own reenactment alone, or else a pair whose partner failed alone, or else a pair and the first other pair in which that partner failed.
- Of several accomplices who escaped, the first is resented. Mr. Gribble has a grudge of his own if any culprit went free, which the newsletter's totals include.
- A newsletter from before confrontations keeps its wording. An inquiry that was left unfinished then goes on under today's rules.

### Secrets

Until publishing, the page tells only what the inquiry has heard or reenacted. The order of the decisions is no secret, and the film of the accident has a clue to each shortcut. So the board starts with a blank card for each, and a favor gets its card when someone gives it as an excuse.

- It's proved that these are the same in any two inquiries that have heard and seen the same, as `Inquiry.looks_like` defines it: the clerk's accounts and remarks, the names under "Fell away", the words of each confrontation, the draft report, and the board's arrows for excuses and causes of mishaps. So is the board's layout, given how many shortcuts lead to each mishap.
- It's proved that a failed confrontation tells nothing new, provided that the named person has owned up or their decision couldn't have fallen away. That one of those is always so is only tested, in every case.
- The rest is only tested. In eleven inquiries, the page's whole markup is compared with that of a twin with other secrets, at each witness, card, film, finding and dialog. A leak in some other state would get past that.

### The casebook

These are proved:

- It has one line for each case with a move, finished or not, which counts the reenactments on that case's record.
- A published case's standing, number treated fairly and false excuses caught agree with its newsletter. An unfinished case has no figures for those, since they'd give its secrets away, and one from before confrontations has none for excuses.
- The best come first: most treated fairly, then most false excuses caught, then the lowest number. "None to catch" counts as 0, and a missing figure comes after every number.
- Only a move changes the saved games, and the casebook makes none. This too rests on Stet's model of a page.

These are only tested:

- A line has its case's headline, or "Adjourned", and a dash for each missing figure. The open case is marked "Current".
- Pressing a line opens its case at the stage that it had reached. The open case's line only closes the list, as do Escape and "Close".
- Opening a case isn't a move, and nor is "Open the inquiry".
- The list follows moves in other tabs, even those that its own slept through, and leaves out a case that a damaged save lost.

### Addresses

These are only tested:

- `?case=812` always opens the same case, for anyone.
- An address with no case opens the one that was last played, or else case 45, and gets its number. So a reload, Back and Forward each find the case that was there.

### Saving, and other tabs

These are proved:

- A new move goes at the end of its own case's list, and leaves every other case alone.
- An inquiry that's opened from a save has no answer, reenactment, confrontation or finding that wasn't saved, and is published just when the save says so.
- If a case's saved moves have changed, or gone, while a tab has unsaved ones in it, the save stands and the unsaved ones are dropped. Every other case keeps its unsaved moves.

These are only tested:

- A case opens with every allowed move that was saved, even by the game's first version or by another tab.
- Every move that can't be saved says so, even if the last notice was dismissed. The game goes on, and once there's room, the next move in any case saves all that tab's moves and keeps other tabs'. A reload before then loses them.
- Dropped moves get a notice that stays until it's dismissed.
- A tab that wakes shows the inquiry as it's saved. Each move looks at the save first too. One that's no longer allowed isn't made, and the page says so.
- If any move is made in a case while you're being asked whether to publish it, nothing is published, and the page says why by the time that you've answered.
- If moves that the page had shown are gone, it goes to the stage that the saved inquiry has reached, as a reload would, with no film up and nobody selected. While another tab only adds moves, it stays at its own stage.

### A damaged save

It's proved that once a save has been split into cases, one starts again just when its own entry can't be read or its number is there twice. Every other case keeps its moves.

These are only tested:

- A move with a seat or a pair that can't be is unreadable.
- If the text isn't JSON, or has no list of cases, they all start again.
- A notice says which cases were lost, or that a game was whose number can't be read or is outside 1 to 9,999. If only the number of the latest case can't be read, nothing is lost.
- The next move in any case ends that notice, and keeps the damaged text under `hovercraft-inquiry.unread`, or under a numbered key after it if that's taken.
- A page that was open before the damage keeps the games that it had, and saves them again at its next move.

## Limits

- A save that's cut short loses every case, and the page can't bring back the text that it kept. Damage that leaves a valid save goes unnoticed.
- An open page keeps a damaged case only if it moves before another tab does. Otherwise it loses that case too, with no notice of its own.
- A page that was open before the damage gives no notice of a missing list or an unreadable number, so a case that it slept through can go unannounced.
- A tab that still has the page from before confrontations can't read the newer moves, and can undo them with no notice. Reload it before playing on.
- A browser's crash can undo the last minute's moves, even publishing, with no notice.
- The reenactments need 340 px, and scroll sideways on a 320 px phone. In a narrow or zoomed window, the bar with "Reenact" can wholly cover the card that has the keyboard's focus.
- Each case is worked out in the browser, so nothing hides it from someone who reads the code.
- Stet's pages are experimental, and this one has only been tried in Chromium.

## The code

| In site/src | What it has |
|-|-|
| rules/ | The inquiry's moves, reenacting a day, the record and its appeals, excuses, and the verdict |
| story/ | The cast, the case generator, and the words of the testimony, the clerk, the report and the newsletter |
| scene/ | The hovercraft's flight, the drawings and the film player |
| views/ | The four stages of the inquiry, and the casebook |
| game.stet | Which case is open, and reading and writing the browser's storage |
| progress.stet | What state the save is in, what it has lost, and the saved and unsaved moves |
| salvage.stet | Reading a damaged save one case at a time |
| warnings.stet | The notices of moves that didn't reach the save |
| casebook.stet | Which cases are listed, their figures and their order |

Most tests are beside their code, and each of the others begins by saying what it covers. Among their helpers, views/steps.tests works the page, save_helpers.tests writes and opens saves, and rules/questioning.tests hears the witnesses. example.tests plays the example above. Spec functions and the tests' own models are there to check the code, so don't merge them with it.

A saved game is a case's number and a list of moves. So a change to what `generate` draws, or to the lists that it draws from, changes the cases behind people's saves and links. story/fingerprints.tests fails if that happens, and the cure is to undo the change. story/back_issues.tests does the same for the wording of old newsletters.

The page uses Stet's look, icons, tabs, dialogs, toasts and data table. It leaves out extra/tree_view, since the board's chains branch and join again, and extra/zoomable, since the film is only there to be watched whole. The notice of a damaged save is the look's alert and not a toast, since it has to stay until the next move. The notice of a failed save is a toast and not the slot's own, which doesn't come back once it's dismissed. The page is always light, as the show was in the afternoon.
