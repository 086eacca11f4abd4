# The Caller's Lost Card

A logic puzzle set at a ceilidh. The caller has lost the card that lists a dance's figures. You know how the dancers started and finished, and a few scraps that they remember, such as being opposite Morag after the third figure. Recover the calls, and watch them danced. There are 48 dances, over four evenings that get harder.

It's written in Stet, whose pages are experimental, and it has been tried only in Chromium.

    stet run --watch    # serves the page
    stet test           # runs the tests, some of them in Chromium
    stet test --scripts # also lays out every card, by test/layout.py, which needs Python
    stet prove          # proves the claims
    stet release        # writes the site to site/dist

## Playing

- Pick a square to put a dancer there, or use the arrow keys and type initials. The dancer under the pointer or the focus is ringed in every column.
- Pick a dotted box to choose a call or cross some out. A chosen call's arrows carry the dancers through it, forward or backward, over whatever was pencilled there.
- A proved stretch gets a Dance button below the hall. Music is off until you turn it on.
- A hint says where to look, then why, and then offers to pencil it in. If there's a mistake on the card, it points that out first. When it looks ahead to a call that has a figure chosen or crossed out, it says "no figure 3 that's still open fits".
- Every button on the card shows whole, and no memory's words are covered, in windows from 360 to 1920 pixels wide, with the browser's text at 16 or 20 pixels. The card runs down the page in a window under 1000 pixels wide, or 1250 with the larger text.
- Each dance has its own address, and the browser keeps your work on it. It has its own Undo too, which lasts until the page is reloaded or another tab changes that dance. If a tab has missed what another did, its next move only brings it up to date.

## The rivals that are left

The caller speaks of the first call that's chosen and isn't proved. If it fits between two full lineups, and is at either end of the card or next to a proved call, he names its rivals: "Work on from it, or rule out Cross over and Half star." They come in the order of the dance's list of figures, and follow the card as it changes. He leaves out the chosen figure, those that you've crossed out for that call, and those that your working rules out, however many calls that takes. If that leaves none, the true figure has been crossed out, and he says "Look again at what you've crossed out for it", even if some figures that your working rules out aren't crossed out.

Two things must always hold. On a card with no mistake, crossing out the figures that he names proves the call, and none of them can be spared. Naming them changes no mark, proved call or tick.

## Walk-throughs

- **Walking.** The footprints above a column begin a walk-through there, forward or backward, with whoever is pencilled in it. Gaps stay gaps. Add any of the dance's figures, even a crossed-out one, as far as the card's end, or take the last one back. Each step shows its lineup, and the dancers walk it on the floor, without music. A proved stretch can still be danced, and has the floor until the walk's next move.
- **Clashes.** A step clashes if it puts a dancer where that column has someone else, or if the column has that dancer elsewhere. Otherwise the column's dancers fill their gaps and walk on with the rest, and the step clashes if it then breaks a memory of that column. The page says who is in the way, or shows every broken memory. Nothing can be added after a clash, and a step with no clash is never called right or proved.
- **Walking a rival.** If the first call has a chosen figure and you begin with another, that walk sets aside the dancers pencilled in every column ahead of it, and every chosen figure, and says so. Start, Finish, the memories and your crossings out still count, and it still begins with whoever is pencilled in its own column. Each first figure that you've tried is judged in its own way, whichever is on show.
- **Dead ends.** A figure that you've tried is marked as failed if it clashes, or if every figure still open for the next call has been tried after it and failed. Open means the chosen figure, or else all that aren't crossed out. So if they're all crossed out, any figure before them is a dead end. One that wouldn't be a dead end with no figure chosen for any later call is still marked, but reads "Long corners is a dead end only if the figures you've chosen are right."
- **Back to the card.** "Pencil in the walk" chooses and carries each step on show, even one that clashes, and ends the walk-through. Where a rival's walk has gaps, the dancers that it set aside stay on the card, and are carried too. "Cross it out" is offered for a first figure that has failed even with no figure chosen for any later call, and isn't crossed out yet. It goes back to where the walk began, and keeps your tries. Each is one step for Undo.
- **As the card changes,** the walk and its failures are judged afresh, and the walk stops at its first clash. The steps after it come back if the clash goes, unless you've taken a step back since.
- **It isn't saved.** Closing it, beginning another (by "Show me" too), changing dance or reloading ends it.
- **"Show me",** beside each reason in a "Try each call" hint, opens that walk-through with its tries already made. If the next call has a chosen figure, only that one has been tried.

Five things must always hold. Walking changes no mark, proved call or tick until you pencil in or cross out. A walk-through goes only by the clues and your card, never the answer. On a card with no mistake, a walk of the true figures never fails. If you've crossed out no true figure, walking the true figures from Start or Finish in place of a wrong choice never fails, whatever is pencilled. If your pencilled dancers and crossings out are right, the true figure is never offered for crossing out, whichever figures you've chosen.

## A damaged save

All 48 sheets are one saved text, which can be damaged by hand or by another version of the page. A sheet that can't be read costs only that dance, even if the text is no longer JSON. If no sheet can be found in it, everything starts afresh. Either way, and also if it has a name that the page doesn't know, the page says "Some saved work couldn't be read". The next move sets the old text aside under "lost-card.unread", if there's room, and the words go at the first reload after that.

One thing must always hold. One dance's unreadable sheet never costs another its marks or its tick.

## Limits

- **Crossing out a true figure rules nothing out.** In Village Hall 7, work backward with Long corners, Half reel and Long corners, and cross out all of figure 3's other choices. Figure 4 is right, and by those marks it has no rival, but it doesn't count, since figure 3 was really a Half star. Likewise, the caller goes on naming a rival if all that stops it is a true figure that's crossed out for another call.
- **The page can't tell a guessed dancer from a sure one,** so a wrong one can still fail the true figure, and get it offered for crossing out. A rival's walk still begins with the dancers in its own column, and any other walk goes by all that's pencilled. That includes a guess's lineup, which stays when its figure is rubbed out or crossed out.
- **Start over doesn't ask first,** and Undo brings the sheet back only until the page is reloaded.
- **The plain address stays plain,** and opens whichever dance was last worked on. That suits a bookmark, but a reload or a shared link may show another dance.
- **The page can't bring back work that it has set aside.** Nor does it notice damage that still reads as a sheet, such as one figure's name in place of another's. It then leaves out any mark that doesn't belong in that dance.
- **A browser that's killed can lose its last minute.**

## The rules that it keeps

The brief leaves three things open, and they're settled like this. A figure may be called more than once, or never. Dancers hold hands along their own line, and not across the set. A call counts as *proved* exactly when it and the lineups on both sides are right, and every rival to the three of them is ruled out by the memories along what you've worked out, or by your own crossings out. What you've *worked out* is each call whose figure leads from one full lineup to the next without going against a memory, right or not. However many of those it takes to rule out the rivals, they all count, forward, backward or in the middle of the card, and a call that isn't worked out rules nothing out. So a lucky try gives nothing away, though crossings out are taken at your word, and can be used to test a guess. Crossing out the true figure rules nothing out.

**Proved,** for every input. Here a *mistake* is a wrong figure chosen, a true one crossed out, or a dancer in the wrong place, so a wrong guess is one too.

The dance:

- Each figure is one fixed rearrangement of the set. It never brings two dancers to one place, and following it backward undoes it.
- Nobody shares a place in any lineup, including those that you pencil in.
- A memory is judged by rows and sides, as soon as everyone in it is placed. Placing more dancers never changes the verdict.
- Exactly one list of the dance's figures fits its memories and final lineup, and the answer is that list, with the lineups that it leads to. This is checked each time that a puzzle is made, by a search that's proved to miss nothing. That the 48 dances pass the check is only tested.

Your card:

- Placing, rubbing out, choosing, crossing out and carrying each change only the marks that they should, and never the opening or the final lineup. Undo and Redo are only tested.
- A figure is never both chosen and crossed out. A card with no mistake never has a call marked "doesn't fit".
- Saving a dance leaves your work on the others alone, and never takes a tick away. A save is turned down exactly when another tab has changed that card unseen. A card that's loaded has its dance's size, start and finish, and chooses only that dance's figures. All this is about the sheets that could be read, and supposes that two tabs don't save in the same instant. Reading them, from a sound text or a damaged one, is only tested.

What hints pencil in (their words are only tested):

- The reasoner, which finds the hints, never guesses. Each of its steps holds in every version of the dance that the clues and your card still allow.
- On a card with no mistake, a hint writes nothing false. That there is a hint, and that it adds something, is only tested.
- On a card with a mistake, there's always a hint, and it rubs out only what's false.

Proved calls and their rivals (in all of these, crossing out a true figure rules nothing out, as Limits explains):

- A call counts as proved exactly when it and its two lineups are the true ones, and your working and crossings out allow no others.
- A wholly right card always counts. So does a right call at either end of the card or next to a proved one, once each other figure is crossed out, or would at once break a memory or reach the wrong start or finish.
- The count doesn't give away a lucky try. Two cards with the same crossings out and the same calls worked out have the same calls proved, whichever figures they chose. You can still test a guess by crossing out, or by a hint.
- The caller's list of rivals has exactly the figures that aren't chosen or crossed out for that call, and that your working and crossings out still allow. On a card with no mistake, crossing them all out proves the call, and none can be spared. When he gives a list, and for which call, is only tested.
- The stretches offered for dancing hold every proved call, and no other. They're in order, never overlap, and each is as long as it can be.

Walk-throughs:

- Each step's lineup, and whether it clashes, follow the rules above for clashes and for walking a rival, from the clues and your card alone. So do the dancers that it rings and the memories that it shows as broken. The sentences that name who is in the way, and say that your pencilling is set aside, are only tested.
- A walk stops at its first clash, and nowhere else.
- On a card with no mistake, a walk of the true figures never clashes or fails, whatever else was tried.
- If your pencilled dancers and crossings out are right, the true figure is never offered for crossing out, whichever figures you've chosen.
- If no true figure is crossed out, a walk of the true figures in place of a wrong choice never fails, whatever is pencilled or chosen. It has to begin at Start or Finish, or in a column whose own dancers are right.
- No figure is marked as failed unless it's among the walk's tries.
- "Pencil in the walk" chooses and carries each step on show, in turn.
- Opening a walk-through, adding a figure, taking one back and closing it never change your saved marks or ticks.

The proofs stop at the rules. That the page hands them the right puzzle and card, and shows what they answer, is only tested. They also don't rule out a crash or a hang.

**Only tested:**

- Each figure moves people as its description says, and each memory is put into the right words.
- The 48 dances, with their titles and addresses, are the ones that were published, in the browser too. A game saved by the first release still opens.
- Where two cards would end alike, the setter adds a memory from between them. All 48 dances are checked against a separate, plain search.
- Every dance can be solved without guessing, looking at most two figures ahead or back. Hints lead from any sheet to the answer, each one a step nearer, and may reason backward from the final lineup.
- What a hint says is true. A listener reads the words of each kind of deduction, forward and backward, in all 48 dances, and checks them against a plain model of the floor. The words that point out a mistake are checked in a few examples.
- What the caller advises between hints can be done. That he speaks of the right call, names its rivals by their titles and in order, and crosses none out. At 1280 by 800 and 390 by 800, the longest list shows whole.
- The reasoner solves every Kitchen dance one figure at a time. It can't do that for any dance of the Wedding or Hogmanay, or for nine of the Village Hall's twelve.
- The search for a call's rivals ends. What it counts as proved, and the rivals that it leaves, agree with a slow model that lists every way through the worked-out calls, in all 48 dances. Its speed was measured by hand.
- Which tries are kept, which of them are dead ends, which of those rest on a chosen figure, which are offered for crossing out, and when a figure can be added. These agree with a plain model, in drawn sessions in which the card changes too. In all 48 dances, trying every path from either end leaves only the true figure.
- Each "Show me" opens a walk that fails as its reason says. "Pencil in the walk" and "Cross it out" are each one step for Undo.
- Damage to one sheet costs no other its marks or its tick, and a lost sheet is announced and its text set aside. That's tried with drawn slips anywhere in the sheet or its name.
- Undo and Redo agree with a model, in sessions with two dances and three tabs.
- No button on the card is covered or cut off, each takes a click, and no memory's words are covered. That's in all 48 dances, blank, solved and muddled, in ten windows, with both sizes of text, by mouse and by touch.
- A hint doesn't cover the part of the card that has the focus. At 1280 by 800, with ordinary text, every dance's memories are in sight, and so they are under three long hints, one of them the longest that a blank card leads to. At 390 by 800 those hints show whole, and with less room they say that they scroll.
- A walk-through works by keyboard alone, and its newest step and its clash are in sight together, in windows from 360 to 1280 pixels wide.
- All that's drawn, said and saved: the grid, the diagrams, the dance floor, the walk-through, addresses, and that every mark comes back from storage. No test listens to the music.

## The code

It's all in site/src.

| Part | Files |
|-|-|
| The dance | places, figures, lineup, memories, routes |
| Puzzles | clues, puzzle, setter, programme |
| Solving | sheet, trail, objections, deductions, rivals, stretches, hints, encouragement, progress, salvage |
| Walk-throughs | steps, walks |
| What the claims speak of | accounts, doubts, proofs/ |
| Names, words and the tune | cast, words, tune |
| State | game, advice, performance, walking, rehearsal |
| Views | app, card, grid, call_slots, scraps, diagrams, caller, walk_through, hall, scenery, portraits, chooser, help, music |

Puzzles are made in the browser from fixed seeds. A change to the setter, the reasoner or the list of figures changes the dances, and sheets that people have saved will no longer match them. So pinned.tests compares them all with golden/dances.txt. If it fails, undo the change, and leave that file alone.

It uses Stet's look, icons, dialog, menus, tooltips, shortcuts and extra/undo. It leaves extra/data_table's table and grid, since the card isn't rows of records: it's a chain of small floor plans with calls between them, which turns on its side on a phone. The arrow keys do use that package's `cells`. It leaves toasts too, since the caller's words have to stay while they're read, and one about a damaged save would lie over the card. A walk-through isn't in a dialog or a sheet, which would shut off the card, or in extra/panes, since it has nothing to resize. Its tries aren't in extra/tree_view, since only those from the point where the walk stands are shown.
