# Reviews

## 2027-01-09, after Air it (7720a96)

I found two bugs, both in the controls, and none in the dye, the plans or the kept pieces.

**What I tried.** In Chromium, on the software GPU: whole jobs lined up, Air it on a closed bundle, Escape during a remake, double presses, two tabs, 16 odd entries in a plan's fields, and 17 sizes of touch screen. On the studio, with coarse cloth: 400 random sessions of drags, blocks, dips, orders, stops, resizes and changed plans. None panicked or stuck, every saved file read back with its plan, and each last piece with a whole plan was made again the same in every cell. The dip buttons and Rinse also went in as asked on 600 bundles, most of them folded at random by hand. I had no real phone or GPU.

### Bugs

1. **On a small phone that's held sideways, there's next to no picture.**
   - Input: open the page on a touch screen of 667 by 331 px, and choose Fold.
   - Right: a cloth that can be seen and dragged. Folding, clamping and dipping by hand all happen in the picture, and the ticket says that it works on a phone.
   - Seen: the whole picture, with the board, the line and both tubs, is 52 px high. It's 63 px at 750 by 342, 53 px at 780 by 280 and 1 px at 640 by 280. At 568 by 320 the Plan tab leaves no picture and no ledger. At 568 by 270 it hides Air it too, and the page doesn't scroll. At 844 by 340 the picture is 163 px high. Upright at 320 px wide, the ledger's rinsed figure runs off the right edge.
2. **Unfold can't be lined up behind a folding that's still waiting.**
   - Input: on a new cloth, without waiting, press Dip a corner, Air it, Squares, Clamp the middle, Dip it all, Unfold, Air it and Rinse.
   - Right: all eight are done in turn, and the cloth ends open, at 2,090 mg = 0 green + 1,364 blue + 726 rinsed. The ticket's aim is to "line up a whole job and let it run". README.md says that orders wait their turn, and its rule 8 said that none is dropped, however early it comes.
   - Seen: Unfold is disabled for the first eight seconds, until the first fold is made. The buttons after it do take their presses, so the closed bundle is aired and rinsed. The job ends at 16 layers and 1 clamp, with 631 green + 1,153 blue + 308 rinsed.

### For the owner to decide

README.md allows each of these, or is silent, but they could cost a user a piece or its color.

- **Air it leaves green in a folded or clamped piece,** though the ticket says that the ledger reads 0 green. Squares, Clamp the middle with a disc, Dip it all and Air it ends at 641 green of 1,151 mg. Another press does nothing, and the page doesn't say why. With Unfold and Rinse lined up next, 614 mg of blue is kept, against 826 if Unfold comes before Air it.
- **A second tab erases the first one's pieces, with no notice.** Open two tabs, dye a piece in the first and hang it, and then press Fan in the second and close it. The dyed piece still hangs in the first tab, but it's gone after a reload.
- **A fifth piece of yours pushes the oldest off for good, with no warning, and a double click can do it.** With three of yours on the line and one on the board, press Make it again twice, 0.14 s apart. The second press repeats the new cloth's empty plan. So the copy is hung too, the oldest piece is lost, and the board ends with a white cloth. One press would have lost nothing.
- **A press on the line discards an undipped bundle.** Fold and clamp a new cloth, and press a piece on the line to look at it. The bundle and its plan are gone, from the browser's storage too. README.md says this only of New cloth and Make it again.

## 2027-01-09, a second look (dcd86cf)

I found three more bugs, all in how a bundle is handled at the tubs. The code hasn't changed, so the two above still stand.

**What I tried.** The built page in Chromium, on the software GPU, with mouse, touch and key events: stopping the dyer in mid-dip, Escape with no control in focus, a drag that ends off the picture, drags to the rinse, All in turn with orders waiting, all nine recipes left to run, and a saved sheet in its print style. On the studio, with coarse cloth: every pair of dip and rinse buttons, lined up and apart, on a flat cloth and the seven foldings, and 200 dips by hand that were made again with a typed depth and seconds. All 200 came out as typed. I had no real phone or GPU.

### Bugs

1. **Tapping the cloth to stop a dip can dunk the part that was to stay white.**
   - Input: on a new cloth, press Pleats and Dip a corner. Two seconds after the page says "The dye is soaking in.", tap the part of the bundle that's in the liquid, for 0.1 s and without dragging. Then press Unfold and Air it.
   - Right: the bundle is lifted out, with a blue band and two thirds of the cloth white, as it is after Escape (565 mg). README.md gives Escape and a press on the cloth as the same way to stop, and a phone has no Escape.
   - Seen: the bundle turns over in the vat, and its other end goes in. It takes 773 mg, only four small patches stay white, and the plan gains "Dip it 24.2 cm deep for 0.3 s." A touch screen of 390 by 700 px gives the same. After a press of 0.25 s there's no white at all (976 mg), and the plan's one dip reads "Dip all of it for 2.5 s."
2. **Tapping a recipe to stop it in the vat can cost you a piece for good.**
   - Input: dye and hang four pieces of your own. Under Watch, press Make it. While the dye is soaking in, tap the middle of the bundle for 0.1 s, without dragging. Press New cloth.
   - Right: your four still hang, as they do if Escape stops the recipe. You didn't fold, clamp, dip or rinse that piece, so it's the dyer's, and none of the dyer's may push one of yours off (rule 9).
   - Seen: the half-made recipe counts as yours and takes a peg. Your oldest piece is gone, after a reload too, and nothing warns of it. Rule 9's proof doesn't cover this, since it takes each piece's owner as given.
3. **Dips that are lined up get extra dips that nobody asked for.**
   - Input: on a new flat cloth, press Dip an edge twice, without waiting.
   - Right: two dips of 16.0 cm, as there are if you wait between the presses. Each order is one stay in the liquid.
   - Seen: there are three, with "2. Dip it 9.4 cm deep for 0.2 s." between the two. On the studio, 16 of the 128 pairs had an extra stay when lined up, and none did when apart. After Snowflake, Dip an edge and Rinse went back into the vat before the rinse, and Rinse and Dip an edge rinsed twice. The dyer's Rose window had an extra dip too. The dye nearly always lands on cloth that's dyed anyway, so the harm is mostly to the plan and the sheet, which tell a person to make that dip.

### For the owner to decide

- **A straight drag to the rinse dips the cloth in the vat on the way,** in a wide window, where the vat stands between the two. Drag a white cloth from just above its middle to the middle of the rinse, without pausing. A drag of 0.5 s takes no dye, one of 1 s takes 290 mg, and one of 1.5 s takes 1,132 mg, 64 cm deep, of which 156 mg stays as blue. The hint doesn't say to go over the top.
- **All in turn throws away the orders that are waiting,** though the ticket says that those behind Air it are carried out "unless I stop it". Press Dip it all, Air it and Rinse, and then All in turn during the dip. The dip ends after 1.3 s of its 5.6, and the piece is hung unrinsed. Make it, beside that button, waits its turn. README.md names only Escape and a press on the cloth as clearing the orders.
- **With the Clamp tab open, the tap that stops the dyer also puts a block on.** Stopping Air it that way left a disc of 36.2 cm on the cloth and in its plan, and 59 mg still green.
