# Reviews

## 2027-01-09, at 97cbe22 (issue 20)

**No bug found.**

### What I tried

All of it was on the built page, in Chromium.

- The ticket's six cases, by mouse and keyboard.
- 5,760 drawn cards over all 48 dances, with wrong figures, gaps, crossings out, and working from either end or the middle. The proved calls, and 1,355 remarks on the rivals that are left, agreed with a separate model written for this review. The slowest card took 0.1 s to show.
- Hints from 480 of those cards, which always led to the answer. Each of their 2,179 "Show me" walks failed, as it should.
- 6,500 random clicks, keys, Backs and Forwards, with no panic. Also Back with a menu open, a double click on "Next dance", odd addresses, and a whole dance with the music on, which I couldn't hear.
- Two tabs, a tab that came back by Back after another's work, full storage, damaged storage, and Start over with Undo. A move was lost only when two tabs saved at the same instant, and never when they were 10 ms apart.
- Windows from 320 to 1920 pixels wide. The longest list of rivals showed whole in each. At 320, a walk's sixth step spills over the edge of its panel, but README.md promises only 360.

### For the owner to decide

README.md allows each of these, but they could hurt a player. The worst is first.

1. **Walking a named rival always fails it, even if it's the true figure.** The caller names rivals only when both lineups are full, so each of them clashes at once with the lineup that the player's own guess put there. In Wedding 5, work Half star forward as figure 1. He says "rule out Cross over and Long corners". Walk Long corners, the true figure, forward from Start: the page says "Failed as figure 1: Long corners" and offers "Cross it out". Rubbing out the choice doesn't help, since its lineup stays. With Long corners worked instead, the same empty test fails both rivals, and crossing them out proves the call. The ticket's player tests rivals by walking them, and nothing tells them to rub out the column first.
2. **A guess at the next call can make the true figure a dead end.** In Wedding 5, choose Cross over as figure 2, and walk Long corners and Cross over from Start. Long corners is offered for crossing out after that one try.
3. **Start over, then a reload, loses the sheet for good.** It doesn't ask first, and it's next to Undo and Redo. The tick stays.
4. **One unreadable word in the saved text clears every sheet and tick, and the page says nothing.** I changed a Kitchen sheet's "cast" to "casst", and Village Hall 3 opened blank. The old text is set aside, but the page has no way to bring it back.
5. **The caller can name a rival that the player's own marks rule out.** In Wedding 10, work Half reel and Strip the willow forward, and cross out figure 2's other four figures. He names Petronella for figure 1, though Strip the willow after it breaks Morag's memory. It stands because the true figure 2 is crossed out, and he doesn't say so. The same rule leaves figure 4 unproved in README.md's Village Hall 7.
6. **Reloading the plain address can change the dance,** if another tab has played a different one since. No work is lost.
