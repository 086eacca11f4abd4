# The Caller's Lost Card

A logic puzzle set at a ceilidh. The caller has lost the card that lists a dance's figures. You know how the dancers started and finished, and a few scraps that they remember, such as being opposite Morag after the third figure. Recover the calls, and watch them danced. There are 48 dances, over four evenings that get harder.

It's written in Stet, whose pages are experimental, and it has been tried only in Chromium.

    stet run --watch    # serves the page
    stet test           # runs the tests, some of them in Chromium
    stet prove          # proves the claims
    stet release        # writes the site to site/dist

## Playing

- Pick a square to put a dancer there, or use the arrow keys and type initials.
- Pick a dotted box to choose a call or cross some out. A chosen call's arrows carry the dancers through it, forward or backward, over whatever was pencilled there.
- A proved stretch gets a Dance button below the hall. Music is off until you turn it on.
- A hint says where to look, then why, and then offers to pencil it in. If there's a mistake on the card, it points that out first.
- Each dance has its own address, and the browser keeps your work on it.

## The rules that it keeps

The brief leaves three things open, and they're settled like this. A figure may be called more than once, or never. Dancers hold hands along their own line, and not across the set. A call counts as *proved* when it and the lineups on both sides are right, and every rival to the three of them is ruled out by the memories along what you've worked out, or by your own crossings out. What you've *worked out* is each call whose figure leads from one full lineup to the next without going against a memory, right or not. So a lucky try gives nothing away, though crossings out are taken at your word, and can be used to test a guess.

**Proved,** for every input:

- Each figure is one fixed rearrangement of the set. It never brings two dancers to one place, and following it backward undoes it.
- Nobody shares a place in any lineup, including those that the player pencils in.
- Exactly one card fits a puzzle's memories and final lineup, and the answer's lineups are what that card dances. A search that's proved to miss no card checks this each time that a puzzle is made. That the setter's puzzles pass the check is only tested.
- A call is never counted as proved unless it and its two lineups are the true ones, and a wholly right sheet always counts. Which calls count on a partly filled sheet is only tested.
- The stretches on offer hold only proved calls, and every proved call is in one.
- No move changes the opening or the final lineup.

**Only tested:**

- Each figure moves people as its description says, and each kind of memory means what its words say.
- Where two cards would end alike, the setter adds a memory from between them. All 48 dances are checked against a separate, plain search.
- Every dance can be solved without guessing, looking at most two figures ahead or back. Hints lead from any sheet to the answer, and may reason backward from the final lineup. (One piece is proved: dancers who are all in their true places are never said to clash with each other or with a memory.)
- All that's drawn, said and saved: the grid, the diagrams, the dance floor, undo, addresses and storage. No test listens to the music.

## The code

It's all in site/src.

| Part | Files |
|-|-|
| The dance | places, figures, lineup, memories, routes |
| Puzzles | clues, puzzle, setter, programme |
| Solving | sheet, objections, deductions, stretches, hints, progress |
| Names, words and the tune | cast, words, tune |
| State | game, advice, performance |
| Views | app, card, grid, call_slots, scraps, diagrams, caller, hall, scenery, portraits, chooser, help, music |

Puzzles are made in the browser from fixed seeds. A change to the setter, the reasoner or the list of figures changes the dances, and sheets that people have saved will no longer match them.

It uses Stet's look, icons, dialog, menus, tooltips, shortcuts and extra/undo. It leaves extra/data_table's table and grid, since the card isn't rows of records: it's a chain of small floor plans with calls between them, which turns on its side on a phone. The arrow keys do use that package's `cells`. It leaves toasts too, since the caller's words have to stay while they're read.
