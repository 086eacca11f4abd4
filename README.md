# The Caller's Lost Card

This web page is a logic puzzle set at a ceilidh. The caller has lost the card that lists a dance's figures. You know how the dancers started and finished, and a few scraps that they remember. You recover the calls, and watch them danced. There are 48 dances, over four evenings that get harder.

## Running it and playing

It's written in Stet, whose pages are experimental, and has been tried only in Chromium.

    stet run --watch    # serves the page
    stet test           # runs the tests
    stet test --scripts # also checks every card's layout, with Python
    stet prove          # proves the code's claims
    stet release        # writes the site to site/dist

Your card has a column for each *lineup*, from Start to Finish. Between two columns is a *call*, a dotted box where you choose a figure or cross some out. Its arrows *carry* the dancers through the chosen figure, either way, over whatever was pencilled there. To pencil in one dancer, pick a square, or use the arrow keys and type initials. The dancer under the pointer or the focus is ringed in every column.

A call is *proved* once it's right and you've left no room to doubt it. A stretch of proved calls gets a Dance button. Music is off until you turn it on.

A first visit opens The Kitchen, dance 1, which starts as AM CI DK, in rows from the top.

1. Angus held Isla's hand after figure 1, and only Long corners allows that. Choose it, and press its forward arrow. After 1 fills with KM CI DA, and the caller says "1 of 4 calls proved".
2. Do the same with Half star as figure 2, which gives IC MK DA.
3. Do the same with Strip the willow as figure 3, which gives MK DA CI.
4. Choose Half reel as figure 4. The caller says "That's my card!", and the dance gets its tick in the Programme.

## The rules

A figure may be called more than once, or never. Dancers hold hands along their own line, and not across the set. A memory is judged by rows and sides, as soon as everyone in it is placed.

A *mistake* is a wrong figure chosen, a true one crossed out, or a dancer in the wrong place. A call's *open* figures are the chosen one, or else all that aren't crossed out.

### Proving a call

A call is *worked out* if its figure, right or not, leads from one full lineup to the next without going against a memory. It's proved exactly when it and both lineups are right, and every *rival* to those three is ruled out by your crossings out or by the memories along what you've worked out. All worked-out calls help, anywhere on the card, and no others do. So a wholly right card is always proved. So is a right call at either end or next to a proved one, once each other figure is crossed out, or would at once break a memory or miss Start or Finish.

The caller speaks of the first call that's chosen and isn't proved. If it fits between two full lineups, and is at either end or next to a proved call, he names its rivals, in the order of the dance's figures. He leaves out just those that are chosen or crossed out for it, or that your card now rules out. If that leaves none, the true figure has been crossed out, and he tells you to look again.

### Hints

A hint says where to look, then why, and then offers to pencil it in. It points out any mistake first. When it looks ahead to a call that has a figure chosen or crossed out, it says "no figure 3 that's still open fits". Beside each reason in a "Try each call" hint, "Show me" opens a walk-through that has already tried that figure and, for a dead end, the open ones after it.

### Walk-throughs

- The footprints above a column begin a walk, forward or backward, with whoever is pencilled there. Gaps stay gaps. Add any of the dance's figures, even a crossed-out one, as far as the card's end, or take the last one back. Each step shows its lineup, and the dancers walk it without music. A proved stretch can still be danced, and has the floor until the walk's next move.
- A step **clashes** if it puts a dancer where its column has someone else, or the column has that dancer elsewhere. Otherwise the column's dancers join the walk, and it clashes if it then breaks a memory of that column. The page says who is in the way, or shows every broken memory. A walk stops at its first clash, and nowhere else. No step is ever called right or proved.
- If you begin with another figure than the chosen one, you're **walking a rival**. That sets aside the dancers pencilled ahead, and every chosen figure, and the page says so. The walk's own column, Start, Finish, the memories and your crossings out still count. Each first figure is judged in its own way, whichever is on show.
- Only a figure that you've tried can **fail**. It does if it clashes, or is a **dead end**: every open figure for the next call has failed after it, or none is open. If it wouldn't be a dead end with no figure chosen for any later call, it's one "only if the figures you've chosen are right".
- **"Cross it out"** is offered for a first figure that isn't crossed out, and has failed without resting on such a choice. It goes back to where the walk began, and keeps your tries.
- **"Pencil in the walk"** chooses and carries each step on show, even one that clashes, and ends the walk. Dancers that were set aside stay on the card where the walk has gaps, and are carried too. Each of these two buttons is one step for Undo.
- As the card changes, the walk and its failures are judged afresh. The steps after a clash come back if it goes, unless you've taken a step back since.
- A walk isn't saved. Closing it, beginning or being shown another, changing dance or reloading ends it.

### Saving, and the window

Each dance has its own address, its own saved work and its own Undo. Undo lasts until the page is reloaded or another tab changes that dance. A move is turned down exactly when another tab has changed that card unseen, and this tab then catches up.

All 48 cards are one saved text, which can be damaged by hand or by another version of the page. The page keeps the cards that it can read, and starts the rest afresh. If anything is unreadable, or has a name that it doesn't know, it says "Some saved work couldn't be read". Your next move sets the old text aside under "lost-card.unread", if there's room, and the message goes at the next reload after that.

Every button on the card shows whole and takes a click, and no memory's words are covered, in windows from 360 to 1920 pixels wide, with text at 16 or 20 pixels. The card runs down the page below 1000 pixels, or 1250 with the larger text.

### What must always hold

1. Each figure is one fixed rearrangement, which going backward undoes. Nobody shares a place in any lineup.
2. Exactly one list of a dance's figures fits its memories and finish, and that's the answer.
3. Placing more dancers never changes the verdict on a memory.
4. Placing, rubbing out, choosing, crossing out and carrying change only the marks that they should, and never Start or Finish. No figure is both chosen and crossed out.
5. A card with no mistake never has a call marked "doesn't fit".
6. Hints never guess. On a card with no mistake, a hint writes nothing false. On any other there's always a hint, and it rubs out only what's false.
7. A lucky try gives nothing away. Two cards with the same crossings out and the same calls worked out have the same calls proved, whichever figures they chose.
8. On a card with no mistake, crossing out the rivals that the caller names proves the call, and none can be spared.
9. The stretches offered for dancing hold just the proved calls. They're in order, never overlap, and are as long as they can be.
10. A walk goes only by the clues and your card, never the answer.
11. On a card with no mistake, a walk of the true figures never fails.
12. Nor does it in place of a wrong choice, whatever is pencilled ahead or chosen, if no true figure is crossed out and it begins at Start, Finish or a column whose own dancers are right.
13. If your pencilled dancers and crossings out are right, the true figure is never offered for crossing out, whichever figures you've chosen.
14. Naming rivals changes no mark, proved call or tick. Nor does walking, until you pencil in or cross out.
15. Saving a dance leaves the others alone, and never takes a tick away. A loaded card has its dance's size, start and finish, and chooses only its figures.
16. One dance's unreadable card never costs another its marks or its tick, even if the text is no longer JSON.

### Limits

- Crossings out are taken at your word, so they can test a guess, as a hint can.
- Crossing out a true figure rules nothing out. So a rival still stands, and the caller still names it, if all that stops it is a true figure that's crossed out for another call.
- The page can't tell a guessed dancer from a sure one. A wrong one that a walk goes by can fail the true figure, and get it offered for crossing out. A guess's lineup stays when its figure is rubbed out or crossed out.
- Start over doesn't ask first, and only Undo brings the card back.
- The plain address stays plain, and opens whichever dance was last worked on. So a reload or a shared link may show another dance.
- The page can't bring back text that it has set aside. Nor does it notice damage that still reads, such as one figure's name for another's, though it leaves out marks that don't belong in that dance.
- A move can be lost if two tabs save in the same instant, and a browser that's killed can lose its last minute.

## What the compiler has proved, and what is only tested

A player proves a call, but the compiler proves a *claim*: a statement in the code that holds for every input. In this section, a call that the player has proved is said to *count*.

**The claims cover rules 1 to 15,** with these gaps:

- Rule 2 is checked each time that a puzzle is made, by a search that misses nothing. That the 48 dances pass is only tested.
- For rule 10, they cover each step, and not dead ends.
- For rule 14, they cover only that opening a walk, adding to it, taking back and closing it never write to your saved work.
- Rule 15 is about the cards that could be read, and tabs that don't save in the same instant. Reading the cards is only tested.

They also cover how a memory is judged, which calls count, which figures are in the caller's list, and when a move is turned down. For any walk, they cover each step's lineup and what it clashes with, where the walk stops, that only tried figures fail, and the moves of "Pencil in the walk". They don't rule out a crash or a hang.

**Everything else is only tested,** including all that the page draws and says, and that it gives the rules the right puzzle and card. No test listens to the music. The tests also check these things:

- The figures match their descriptions, the 48 dances are the published ones, and a game saved by the first release still opens. Where two lists of calls would end alike, the setter adds a memory from between them.
- Every dance can be solved by looking at most two figures ahead or back. One figure at a time is enough only for the Kitchen and three of the Village Hall's dances.
- Hints lead from any card to the answer, each one a step nearer, and may reason backward from the finish. Their deductions are true of a plain model of the floor, in all 48 dances, and each "Show me" fails as its reason says. The caller's advice can be followed.
- The search for rivals ends, and agrees with a slow model. Its speed was measured by hand.
- Dead ends, "Cross it out", Undo and Redo agree with plain models in drawn sessions. Walking every path from either end leaves only the true figure, and a walk works by keyboard alone.
- Every mark comes back from storage, and rule 16 holds for drawn slips anywhere in a card or its name.
- The layout holds for every dance in ten windows, by mouse and by touch. A hint never covers the focus, and a walk's newest step and its clash are in sight together, from 360 to 1280 pixels wide.
- At 1280 by 800, with ordinary text, the memories are in sight, even under three long hints. There and at 390 by 800, those hints and the longest list of rivals show whole. With less room, a hint says that it scrolls.

## The code

It's in site/src. The player's card is a `Sheet` there, and the type `Card` is the caller's.

| Part | Files |
|-|-|
| The dance | places, figures, lineup, memories, routes |
| Puzzles | clues, puzzle, setter, programme |
| Working on the card | sheet, trials, steps, walks, trail |
| Hints | objections, deductions, hints |
| Proved calls | rivals, stretches, naming, encouragement |
| What's saved | progress, salvage |
| What the claims speak of | accounts, doubts, proofs/ |
| Names, words and the tune | cast, words, tune |
| State | game, saving, advice, walking |
| Moving on the floor | motion, performance, rehearsal |
| Views | app, card, grid, call_slots, scraps, diagrams, caller, walk_through, hall, scenery, portraits, chooser, help, music |
| What the tests share | helpers.tests, plain_floor.tests |

Puzzles are made in the browser from fixed seeds. A change to the setter, the reasoner or the list of figures changes the dances, and saved work will no longer match them. So if pinned.tests fails, undo the change, and leave golden/ alone.

The page uses Stet's look, icons, dialog, menus, tooltips, shortcuts, extra/undo and extra/data_table's `cells`. It leaves that package's table and grid, since the card is a chain of floor plans and not rows of records. It leaves toasts, since messages have to stay while they're read, without covering the card. A walk-through isn't in a dialog or a sheet, which would shut off the card, or in extra/panes, since it has nothing to resize, or in extra/tree_view, since it shows only the tries from where it stands.
