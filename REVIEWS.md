# Reviews

Bugs 1, 2, 3, 6 and 7 below have been fixed. The owner chose to leave 4, 5, 8 and the three gaps, which README.md gives under "Limits".

## 2027-01-09, at 6c3127c

**Tried,** in Chromium unless it says otherwise: case 42 played through; double clicks and double taps on the casebook's lines; a held Enter and a double click on publishing; two tabs, a frozen tab, and Back from another site; full storage; a dozen kinds of damage to a save; casebooks of 300 and 2,000 cases, and Tab through the 300; and widths of 320 to 390 px. In a test, each of the 9,999 cases got a random inquiry, with no overlapping or missing card and nobody naming or resenting themselves. Slips planted against the three claims on when the page saves and publishes were refused, but for a move made as a case opens, which README.md now names. I found nothing wrong in reenactments, appeals, confrontations or the casebook's figures and order.

### Bugs, worst first

**1. After one failed save and a move in another tab, a tab saves nothing more, and doesn't say so.**

- Input: in tab A, take case 42 as far as its findings. Fill the site's local storage, make one more finding, and dismiss "Your changes couldn't be saved on this device". Free the storage. In tab B, open case 7 and ask a question. In A, make another finding and publish. Reload A.
- Right: there's room again, so A's moves are saved, as they all are if B is left out. Failing that, A says that they weren't. README.md says that the browser keeps your progress, and that the casebook follows other tabs.
- Seen: A prints its newsletter with no warning, and its casebook has 42 as published, with no line for 7. None of A's moves since the failure is in the save, and after the reload 42 is "Adjourned".

**2. Some damage to a save loses games with no notice, and can wipe a sound case.**

- Input: play case 42 (8 reenactments and 9 findings), and then hear everyone in case 45. Make one of these changes to the text under `hovercraft-inquiry`, and load `?case=42`.
- Right: by README.md's "A damaged save", a notice says what was lost, a sound case opens as it was left, and the next move keeps the text under `hovercraft-inquiry.unread`.
- Seen, with no notice in any of the three:

| Change | What the page did |
|-|-|
| `[45,[` to `[42,[` | Case 42, whose own entry is untouched, opens at its witnesses with no reenactments or findings, as it has been given 45's moves. Case 45 is gone. The next move saves it that way. |
| `"moves"` to `"movez"` | Every case starts again, and the casebook is empty. The next move overwrites the save, and the old text goes under `.replaced`, not `.unread`. |
| `[45,[` to `[-5,[` | Case 45 is gone from the casebook. With `["x",[` the page does say that a game was lost. |

**3. A tab that slept through another's moves can publish a report other than the one it shows, and can hold a thirteenth reenactment.** I saw this only in the simulated browser, by `hide()`, `store(…, is_heard: false)` and `show()`, which is how the casebook's tests put a tab to sleep. Desktop Chromium caught up by itself after being frozen.

- Input: in case 42, find that Major Blythe made no difference. While the tab sleeps, that finding becomes "Mattered alone" in the save. Wake it, and publish.
- Right: the chair sees the findings that will be published, since that can't be undone.
- Seen: the page still shows "Made no difference", and then the newsletter has "Major Blythe wins an appeal".
- Likewise, if all twelve reenactments are held while it sleeps, it wakes with "12 reenactments left". Reenacting Dr. Rao with Mr. Chen, which isn't among them, shows "The marrows are saved" as "Off the record", before publishing. It should be refused.

**4. The reenactments don't fit a 320 px phone.** Hear everyone in case 4 or 45, and open "Reenactments". The page should fit, as the casebook does at that width. It's 337 px wide and scrolls sideways, and the board and "Reenact" stick out of their sheet. It fits at 340 px.

### For the owner to decide

README.md names both of these gaps, and each can cost a player games.

- **A save that's cut short loses every case.** With its last five characters gone, both cases started again, though the first was whole. The notice is shown and the text is kept under `.unread`, but the page has no way to get it back.
- **A tab that still has the page from before confrontations undoes newer moves.** In the simulated browser, with that page (b1eba9a) open on case 7, case 42 was reenacted and published in the save. One question in case 7 put 42 back to where the old tab had last seen it, with no notice. The text is kept under `.unread`.

## 2027-01-09, a second review, at 2d399a2

The code hasn't changed since the review above, so its bugs stand. These are new.

**Tried,** on the released site in Chromium:

- A random inquiry in each of 198 cases, and then all 45 reenactments of each. A model written apart from the game agreed with every confrontation, appeal, punishment and true or false excuse, and with the totals but for grudges, which it leaves out.
- About 3,900 random presses, reloads, Backs and Forwards in two tabs, with no panic and no lost move.
- A damaged save with two tabs open, and with full storage; blocked storage; a killed browser; and a move with 2,000 cases saved.
- Odd addresses, the site in a subfolder, double clicks and taps on eleven buttons, sorting the record, and that each of the sixteen clues can be seen in the film.
- The board at widths of 340 to 1,280 px, a phone on its side, dark mode, forced colors, reduced motion, and where the keyboard's focus goes.

I didn't go through what README.md calls proved, as the issue said to leave that.

### Bugs, worst first

Bugs 5 and 6 begin the same way. In tab A, hear everyone in case 42, reenact Big Sandra, find that she mattered alone, and publish. Leave A on its newsletter, which has 1 of 9 treated fairly. In the text under `hovercraft-inquiry`, change `publish_report` to `publish_repxrt`. A still shows that newsletter.

**5. A page that was open before the damage loses its games at another tab's move, with no notice.**

- Input: open case 7 in a new tab B, which says that case 42 was lost, and ask a question.
- Right: A keeps case 42. README.md says that a page that was open before the damage "keeps the games that it had, and saves them again at its next move". It does if A moves before B.
- Seen: A's newsletter turns into "Who flattened the marrows?", and A says nothing. Its casebook has only case 7, and 42 is still unplayed after a reload. It's the same if the damage is that the last five characters are gone. The text is kept under `.unread`, but the page can't get it back.

**6. The page can show a newsletter, and what really happened, for an inquiry that isn't published.**

- Input: open case 42 in tab B, where it starts again, and ask one question.
- Right: A either keeps its published inquiry, or follows B to the unfinished one and leaves the aftermath. README.md says that before publishing the page tells only what the inquiry has heard or reenacted, and the ticket says that a case's line never disagrees with its newsletter.
- Seen: A prints a new newsletter for the one-question inquiry, with 0 of 9 treated fairly, "Big Sandra gets away with it", and the real cause of each mishap. A's casebook has the same case as "Adjourned", with dashes.

**7. The clerk's account gives the wrong cause for a decision that fell away.**

- Input: hear everyone in case 6, and reenact Miss Finch alone.
- Right: Mrs. Pargeter's decision falls away because Miss Finch's was changed, as the board's solid arrow says. Young Kevin has nothing to do with it, and who led to what is the very thing that the player has to work out.
- Seen: "Miss Finch keeps the cork in the parsnip wine. Young Kevin now has no excuse, and does the same thing anyway. So Mrs. Pargeter leaves the bales where they are." A single change read this way in 16 of the 198 cases.
- A pair can mislead too. Case 42, with Dr. Rao and Mr. Chen, has "Mr. Chen charges the batteries slowly, from the vestry. So Mrs. Pargeter leaves it at two vacuum cleaners." She followed from Dr. Rao.

**8. In a narrow window, the card that has the keyboard's focus can be wholly hidden.**

- Input: in a window of 390 by 700 px, hear everyone in case 42, reenact Big Sandra, and reload. Put the focus on Young Kevin's card, and press Shift+Tab six times.
- Right: Mrs. Pargeter's card has the focus, and is scrolled into sight, so that the player sees what Enter will select.
- Seen: it's wholly behind the bar that has "Reenact", and no focus shows anywhere. So is Dr. Rao's at the next press. Major Blythe's is hidden likewise at 640 by 400, which is a 1,280 by 800 window zoomed to 200%.

### For the owner to decide

- **A browser that crashes can lose about a minute of play, even a publication, with no notice.** I played case 42 to its newsletter in 32 moves, waited 10 seconds and killed Chromium. The case came back at its witnesses, with 6 moves. After a wait of 30 seconds, all 32 were kept. `stet doc storage -v` names this limit of the storage that the page uses, but README.md says only that the browser keeps your progress.
