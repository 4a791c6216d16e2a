# Reviews

## 2027-01-08, at 4b4be3c
Three bugs, of which the last is marginal. Each was seen on the built program, and the first two in Chromium. Positions are (across, down), in percent of the side.

### Bugs, worst first
**1. The editor lets twins differ in length, and a change of angle then overwrites one's length.**
- Input: on "Post a challenge", press "Add a flap" twice. Name the first "Left claw", and give it a length of 3. Name the second "Right claw", and post the figure. Then edit it, pick the right claw, set only its Angle, to 250, and save.
- Right answer: NOTES.md says that the editor keeps twins alike, so the claws should have one length as soon as they're twins, or the author should be told that they don't. And the editor says "Angles don't affect a score", so setting an angle should change no length.
- What it did: it said "Left claw mirrors it", and posted claws of 3 and 1. Setting the angle then cut the left claw from 3 to 1, with no warning, and that was saved. Either figure would be locked by its first plate.

**2. A challenge's title can garble the credit on someone else's plate.**
- Input: Bo posts Gecko, with the Lizard's figure, and Ann enters plate 1 there. Cy tries that plate on the Lizard, and enters it. Bo then edits Gecko's title to "Gecko by Bo ", followed by the direction mark U+202E.
- Right answer: Cy's plate still reads "by Ann". SPEC.md says that a borrowed arrangement always credits its source, and that members can never alter someone else's plate. A member's name can't have this mark, for the same reason.
- What it did: Cy's plate reads "Started from plate 1 of Gecko by Bo nnA yb". The mark also turns a plate's heading round: with the title "Gecko" and U+202E, plate 12 is headed "Gecko21 etalp ,". The saved credit is right, so only a picture shows this.

**3. An entry against 1,000 bunched plates can take over a second.**
- Input: the figure in slow/bunched.py, with spots in steps from (30000, 30000). A bunch of n is `(i % 7, i // 7)` for each i below n. Enter this 1,000 times: a bunch of 31, the eight spots (±1016, ±421) and (±421, ±1016), and (970, 402). Then enter a bunch of 38, (2032, 842) and (2032, 843).
- Right answer: under a second, which NOTES.md says must always hold, even for bunched plates.
- What it did: the last entry took 0.95, 1.20 and 0.99 s in three runs, on an idle machine. An entry like the script's worst took 0.63 s there. The credit was right, and it takes a contrived layout.

### For the owner to decide
README.md or NOTES.md names each of these gaps. Each was tried, and could hurt a member.
- **Should a later edit move a tip that it didn't touch?** With the head at (100, 10) and the tail at (90, 95), the author renames Tail to Stinger, which keeps its spot. In a later save she removes the Head, and Stinger jumps to (100, 10). Growing a flap on the Head and renaming the Tail, in one save, moves it there too.
- **In a try that's under way, should a new flap go to its namesake's spot?** Try a Lizard plate on a variation that has a Fin in place of the Tail, and move any tip. The author removes the Fin, and later adds a Tail. That takes the Fin's (50, 90), not the plate's (100, 100), and the screen doesn't name it.
- **Should these copies go uncredited?** Bo sent Ann's exact spots to his own challenge, which has the same figure, and got her score with no credit. He got the same in her challenge by moving one slack tip 3%.
- **Should look-alike names be refused?** With Ann in the club, Bo could become "Аnn", with a Cyrillic А, or "Ａｎｎ", in full-width letters.
- **Should staff be able to take things down, or posting be limited?** An admin can't withdraw a member's plate or delete a locked challenge, so can't clear up after bug 2. One account posted hundreds of challenges, and another 2,000 plates, and neither was refused.

### Also tried, with nothing wrong
- The server: a visitor, a disabled member, a member and an admin acting on others' rows, extreme numbers and ids, and names that differ by case or invisible characters. Three members made about 300 entries and tries at once, with withdrawals and repeated test folds. The numbers, places, leads and credit points agreed with a separate count, and were the same after a kill and a restart.
- Tighten: about 1,600 random cases in Chromium, with up to 40 tips, lengths from 0.1 to 50, heaps, pins, grids and mirrors, checked in exact fractions. No held tip moved, no score fell, and no second press moved anything. Tips were left on one spot only where held ones shared it or the mirror line had too few crossings. The slowest took 0.8 s.
- The page: a try whose figure is edited in another tab, typing in a field and then clicking another tip, numbers that aren't valid, a drag that ends off the square, Back after an entry, two members' unfinished work on one device, and a plate's printed page.
