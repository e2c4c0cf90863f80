# Reviews

## 2027-01-09, after Air it (7720a96)

I found two bugs, both in the controls, and none in the dye, the plans or the kept pieces.

**What I tried.** In Chromium, on the software GPU: whole jobs lined up, Air it on a closed bundle, Escape during a remake, double presses, two tabs, 16 odd entries in a plan's fields, and 17 sizes of touch screen. On the studio, with coarse cloth: 400 random sessions of drags, blocks, dips, orders, stops, resizes and changed plans. None panicked or stuck, every saved file read back with its plan, and each last piece with a whole plan was made again the same in every cell. The dip buttons and Rinse also went in as asked on 600 bundles, most of them folded at random by hand. I had no real phone or GPU.

### Bugs

1. **On a small phone that's held sideways, there's next to no picture.**
   - Input: open the page on a touch screen of 667 by 331 px, and choose Fold.
   - Right: a cloth that can be seen and dragged. Folding, clamping and dipping by hand all happen in the picture, and the ticket says that it works on a phone.
   - Seen: the whole picture, with the board, the line and both tubs, is 52 px high. It's 63 px at 750 by 342, 53 px at 780 by 280 and 1 px at 640 by 280. At 568 by 320 the Plan tab leaves no picture and no ledger. At 568 by 270 it hides Air it too, and the page doesn't scroll. At 844 by 340 the picture is 163 px high. Upright at 320 px wide, the ledger's rinsed figure runs off the right edge.
2. **Unfold can't be lined up behind a folding that's still waiting.**
   - Input: on a new cloth, without waiting, press Dip a corner, Air it, Squares, Clamp the middle, Dip it all, Unfold, Air it and Rinse.
   - Right: all eight are done in turn, and the cloth ends open, at 2,090 mg = 0 green + 1,364 blue + 726 rinsed. The ticket's aim is to "line up a whole job and let it run". README.md says that orders wait their turn, and its rule 8 said that none is dropped, however early it comes.
   - Seen: Unfold is disabled for the first eight seconds, until the first fold is made. The buttons after it do take their presses, so the closed bundle is aired and rinsed. The job ends at 16 layers and 1 clamp, with 631 green + 1,153 blue + 308 rinsed.

### For the owner to decide

README.md allows each of these, or is silent, but they could cost a user a piece or its color.

- **Air it leaves green in a folded or clamped piece,** though the ticket says that the ledger reads 0 green. Squares, Clamp the middle with a disc, Dip it all and Air it ends at 641 green of 1,151 mg. Another press does nothing, and the page doesn't say why. With Unfold and Rinse lined up next, 614 mg of blue is kept, against 826 if Unfold comes before Air it.
- **A second tab erases the first one's pieces, with no notice.** Open two tabs, dye a piece in the first and hang it, and then press Fan in the second and close it. The dyed piece still hangs in the first tab, but it's gone after a reload.
- **A fifth piece of yours pushes the oldest off for good, with no warning, and a double click can do it.** With three of yours on the line and one on the board, press Make it again twice, 0.14 s apart. The second press repeats the new cloth's empty plan. So the copy is hung too, the oldest piece is lost, and the board ends with a white cloth. One press would have lost nothing.
- **A press on the line discards an undipped bundle.** Fold and clamp a new cloth, and press a piece on the line to look at it. The bundle and its plan are gone, from the browser's storage too. README.md says this only of New cloth and Make it again.
