# The Hovercraft Inquiry

A vacuum-powered hovercraft has lost its skirt and flattened the prize marrows, and you chair the village inquiry. It's a game in a web page, made of HTML and SVG, with 9,999 generated cases.

1. **Question** nine witnesses. Their answers pin a chain of shortcuts and favors to the board, but some of their excuses are false.
2. **Reenact** the day with one or two decisions changed, and watch what happens. You have twelve reenactments.
3. **Publish** a finding on each person. The parish newsletter then reports the appeals, apologies, resignations and grudges, and what really happened.

The browser keeps your progress in each case, and `?case=812` in the address opens the same case for anyone.

It's written in Stet, whose pages are experimental. This one has only been tried in Chromium. It needs Node 22.15 or later to build.

    stet run --watch    # serves it at http://127.0.0.1:8080
    stet prove          # proves the claims
    stet test           # runs the tests, a few of them in Chromium
    stet release        # writes the site to site/dist

## Where the brief was open

- **What shows that someone mattered in a pair?** Here it takes two reenactments: one where changing both people saves the marrows, and one where changing just the partner doesn't. Otherwise anyone could be framed by a pairing with a real culprit.
- **A decision has to be selected to be shown to matter.** A reenactment isn't evidence against someone whose decision only fell away as a consequence.
- **"Alone" means that changing that one decision saves the marrows.** So where a mishap needed two people, each mattered alone. They mattered in a pair where either would have been enough.
- **The limit of twelve** isn't in the brief. It's there so that the chair has to choose. Repeats and the unchanged day are free, and so is anything after publishing, which counts for nothing.

## The rules that it keeps

These are proved, for any day and any record of reenactments.

- Unchanged, a reenactment has the same decisions and mishaps as the accident.
- A reenactment changes the selected decisions, those that came from them by a chain of favors, and no others. A mishap is never averted unless one of those decisions was among its causes.
- A blamed person wins their appeal just when the inquiry's reenactments fail to show that they mattered, alone or in a pair.
- Nobody is made to resign or to apologize for the accident if their decision made no difference, alone or in any pair.
- If everyone is treated fairly, none of the nine holds a grudge.
- The record never has more than twelve reenactments, and no move alters it or the findings once they're published.
- The film's ending is the one over the marrows just when the reenactment flattens them.

The claims take a case's causes as given, and say nothing about what's drawn. So the rest is only tested:

- How two causes of one mishap combine, which punishment fits which finding, who resents whom, and what becomes of the chair.
- That in each of the 9,999 cases, a careful chair can show who mattered within twelve reenactments, knowing only what the page tells them.
- On a sample of cases, that questioning reaches all nine people, and that someone mattered alone, someone in a pair and someone not at all.
- The page itself: the board, the film, the record, the report and the newsletter, as well as saving, two tabs at once and a phone's width. An unchanged reenactment's film is compared with the accident's at five moments.

## The code

| In site/src | What it has |
|-|-|
| rules/ | Reenacting a day, the record and its appeals, the verdict, and the inquiry's moves |
| story/ | The cast, the case generator, and the words of the testimony, the report and the newsletter |
| scene/ | The hovercraft's flight, the drawings and the film player |
| views/ | The four stages of the inquiry, and their page tests |
| game.stet | Which case is open, and saving |

A saved game is a case's number and a list of moves. So a change to what `generate` draws, or to the lists that it draws from, changes the cases behind people's saves and links.

It uses Stet's look, icons, tabs, dialogs, toasts and data table. It leaves out extra/tree_view, since the board's chains branch and join again, and extra/zoomable, since the film is only there to be watched whole. It's always light, as the show was in the afternoon.
