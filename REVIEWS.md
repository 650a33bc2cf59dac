# Reviews

## 2027-01-09, at 6c3127c

**Tried,** in Chromium unless it says otherwise: case 42 played through; double clicks and double taps on the casebook's lines; a held Enter and a double click on publishing; two tabs, a frozen tab, and Back from another site; full storage; a dozen kinds of damage to a save; casebooks of 300 and 2,000 cases, and Tab through the 300; and widths of 320 to 390 px. In a test, each of the 9,999 cases got a random inquiry, with no overlapping or missing card and nobody naming or resenting themselves. Slips planted against the three claims on when the page saves and publishes were refused, but for a move made as a case opens, which README.md now names. I found nothing wrong in reenactments, appeals, confrontations or the casebook's figures and order.

### Bugs, worst first

**1. After one failed save and a move in another tab, a tab saves nothing more, and doesn't say so.**

- Input: in tab A, take case 42 as far as its findings. Fill the site's local storage, make one more finding, and dismiss "Your changes couldn't be saved on this device". Free the storage. In tab B, open case 7 and ask a question. In A, make another finding and publish. Reload A.
- Right: there's room again, so A's moves are saved, as they all are if B is left out. Failing that, A says that they weren't. README.md says that the browser keeps your progress, and that the casebook follows other tabs.
- Seen: A prints its newsletter with no warning, and its casebook has 42 as published, with no line for 7. None of A's moves since the failure is in the save, and after the reload 42 is "Adjourned".

**2. Some damage to a save loses games with no notice, and can wipe a sound case.**

- Input: play case 42 (8 reenactments and 9 findings), and then hear everyone in case 45. Make one of these changes to the text under `hovercraft-inquiry`, and load `?case=42`.
- Right: by README.md's "A damaged save", a notice says what was lost, a sound case opens as it was left, and the next move keeps the text under `hovercraft-inquiry.unread`.
- Seen, with no notice in any of the three:

| Change | What the page did |
|-|-|
| `[45,[` to `[42,[` | Case 42, whose own entry is untouched, opens at its witnesses with no reenactments or findings, as it has been given 45's moves. Case 45 is gone. The next move saves it that way. |
| `"moves"` to `"movez"` | Every case starts again, and the casebook is empty. The next move overwrites the save, and the old text goes under `.replaced`, not `.unread`. |
| `[45,[` to `[-5,[` | Case 45 is gone from the casebook. With `["x",[` the page does say that a game was lost. |

**3. A tab that slept through another's moves can publish a report other than the one it shows, and can hold a thirteenth reenactment.** I saw this only in the simulated browser, by `hide()`, `store(…, is_heard: false)` and `show()`, which is how the casebook's tests put a tab to sleep. Desktop Chromium caught up by itself after being frozen.

- Input: in case 42, find that Major Blythe made no difference. While the tab sleeps, that finding becomes "Mattered alone" in the save. Wake it, and publish.
- Right: the chair sees the findings that will be published, since that can't be undone.
- Seen: the page still shows "Made no difference", and then the newsletter has "Major Blythe wins an appeal".
- Likewise, if all twelve reenactments are held while it sleeps, it wakes with "12 reenactments left". Reenacting Dr. Rao with Mr. Chen, which isn't among them, shows "The marrows are saved" as "Off the record", before publishing. It should be refused.

**4. The reenactments don't fit a 320 px phone.** Hear everyone in case 4 or 45, and open "Reenactments". The page should fit, as the casebook does at that width. It's 337 px wide and scrolls sideways, and the board and "Reenact" stick out of their sheet. It fits at 340 px.

### For the owner to decide

README.md names both of these gaps, and each can cost a player games.

- **A save that's cut short loses every case.** With its last five characters gone, both cases started again, though the first was whole. The notice is shown and the text is kept under `.unread`, but the page has no way to get it back.
- **A tab that still has the page from before confrontations undoes newer moves.** In the simulated browser, with that page (b1eba9a) open on case 7, case 42 was reenacted and published in the save. One question in case 7 put 42 back to where the old tab had last seen it, with no notice. The text is kept under `.unread`.
