# Reviews

## 2027-01-09, at 97cbe22 (issue 20)

**No bug found.**

### What I tried

All of it was on the built page, in Chromium.

- The ticket's six cases, by mouse and keyboard.
- 5,760 drawn cards over all 48 dances, with wrong figures, gaps, crossings out, and working from either end or the middle. The proved calls, and 1,355 remarks on the rivals that are left, agreed with a separate model written for this review. The slowest card took 0.1 s to show.
- Hints from 480 of those cards, which always led to the answer. Each of their 2,179 "Show me" walks failed, as it should.
- 6,500 random clicks, keys, Backs and Forwards, with no panic. Also Back with a menu open, a double click on "Next dance", odd addresses, and a whole dance with the music on, which I couldn't hear.
- Two tabs, a tab that came back by Back after another's work, full storage, damaged storage, and Start over with Undo. A move was lost only when two tabs saved at the same instant, and never when they were 10 ms apart.
- Windows from 320 to 1920 pixels wide. The longest list of rivals showed whole in each. At 320, a walk's sixth step spills over the edge of its panel, but README.md promises only 360.

### For the owner to decide

README.md allows each of these, but they could hurt a player. The worst is first.

1. **Walking a named rival always fails it, even if it's the true figure.** The caller names rivals only when both lineups are full, so each of them clashes at once with the lineup that the player's own guess put there. In Wedding 5, work Half star forward as figure 1. He says "rule out Cross over and Long corners". Walk Long corners, the true figure, forward from Start: the page says "Failed as figure 1: Long corners" and offers "Cross it out". Rubbing out the choice doesn't help, since its lineup stays. With Long corners worked instead, the same empty test fails both rivals, and crossing them out proves the call. The ticket's player tests rivals by walking them, and nothing tells them to rub out the column first.
2. **A guess at the next call can make the true figure a dead end.** In Wedding 5, choose Cross over as figure 2, and walk Long corners and Cross over from Start. Long corners is offered for crossing out after that one try.
3. **Start over, then a reload, loses the sheet for good.** It doesn't ask first, and it's next to Undo and Redo. The tick stays.
4. **One unreadable word in the saved text clears every sheet and tick, and the page says nothing.** I changed a Kitchen sheet's "cast" to "casst", and Village Hall 3 opened blank. The old text is set aside, but the page has no way to bring it back.
5. **The caller can name a rival that the player's own marks rule out.** In Wedding 10, work Half reel and Strip the willow forward, and cross out figure 2's other four figures. He names Petronella for figure 1, though Strip the willow after it breaks Morag's memory. It stands because the true figure 2 is crossed out, and he doesn't say so. The same rule leaves figure 4 unproved in README.md's Village Hall 7.
6. **Reloading the plain address can change the dance,** if another tab has played a different one since. No work is lost.

## 2027-01-09, at 9b01934 (issue 23)

**One bug found, in the layout.** I found no wrong answer, lost work or panic.

### The bug

**In a small laptop window, the Village Hall's memories cover the forward arrows, and a click on the middle of one does nothing.**

- **Input.** In a window of 1024 by 768, open Village Hall 8 (`?evening=hall&dance=8`) with a blank card. Work Petronella forward as figure 1, and choose Cross over as figure 2. The caller says "Its arrows carry the dancers through." With a mouse, click the middle of figure 2's forward arrow.
- **The right answer.** The arrow shows whole, and the click fills After 2 with MA KI DC, as it does at 1280 by 800. README.md and How to play both say that a chosen call's arrows carry the dancers through it.
- **What it did.** The portrait on Angus's memory, and the memory's corner, lie over more than half of the button. The click lands on the portrait, and After 2 stays empty. The keyboard still works, and so did an emulated tap.
- **How far it goes.** In all 12 Village Hall dances, the middles of three arrows are covered at each width that I tried from 1000 to 1112, with a height of 768. Some still are at 1152, and none at 999 or 1180. With a height of 1000 it ends between 1080 and 1112. With the browser's font size at 20 pixels, in place of 16, all 12 have it at 1280 by 800 and 1366 by 768 too. I didn't see it in the other three evenings.

### What I tried

All of it was on the released page, in Chromium, and where the last review didn't look. Touch was emulated.

- Whether anything covers a button of the card, in all 48 dances when solved, in 17 windows with mouse or touch. That found the bug.
- A separate model, with the figures taken from their descriptions and the memories from the page's words. Each of the 48 dances has just one answer by it, and the floor dances that answer, lineup by lineup.
- 384 drawn walks over cards with gaps and mistakes. Their 881 steps, 168 sentences on who is in the way, and each "Pencil in the walk" and its Undo agreed with the model.
- Every way to work out some of a dance's true calls and not the rest, which is 1,632 cards. None was slow.
- Double clicks on a figure whose list lies over Undo or Start over. The second click presses neither. Also Undo's shortcut behind a dialog, after Start over, with Caps Lock and on a Russian keyboard.
- Long hints and the longest walk by touch, on phones upright and on their sides, and on tablets. Dark mode, forced colors and larger text.
- Storage that's blocked, where the game plays on and says that it can't save, and a restart of the browser.
- The music, by the notes that it schedules. They last as long as the dance, and stop when it's turned off.

### For the owner to decide

**A hint's "no figure fits" leaves out the crossed-out figures, and doesn't say so.** Follow the hints from a blank card in Village Hall 6. One says "Long corners would need Dougal at top door, and then no figure 3 fits what Dougal remembers." Strip the willow does fit it, but an earlier hint crossed that out. The deduction is sound, but a player who checks the sentence finds it untrue. From blank cards, 11 of the 229 reasons of this kind are like that, in seven dances. A walk-through says "Nothing that's still open".
