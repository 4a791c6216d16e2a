# Reviews

## 2027-01-08, at 4b4be3c
Three bugs, of which the last is marginal. Each was seen on the built program, and the first two in Chromium. Positions are (across, down), in percent of the side.

### Bugs, worst first
**1. The editor lets twins differ in length, and a change of angle then overwrites one's length.**
- Input: on "Post a challenge", press "Add a flap" twice. Name the first "Left claw", and give it a length of 3. Name the second "Right claw", and post the figure. Then edit it, pick the right claw, set only its Angle, to 250, and save.
- Right answer: NOTES.md says that the editor keeps twins alike, so the claws should have one length as soon as they're twins, or the author should be told that they don't. And the editor says "Angles don't affect a score", so setting an angle should change no length.
- What it did: it said "Left claw mirrors it", and posted claws of 3 and 1. Setting the angle then cut the left claw from 3 to 1, with no warning, and that was saved. Either figure would be locked by its first plate.

**2. A challenge's title can garble the credit on someone else's plate.**
- Input: Bo posts Gecko, with the Lizard's figure, and Ann enters plate 1 there. Cy tries that plate on the Lizard, and enters it. Bo then edits Gecko's title to "Gecko by Bo ", followed by the direction mark U+202E.
- Right answer: Cy's plate still reads "by Ann". SPEC.md says that a borrowed arrangement always credits its source, and that members can never alter someone else's plate. A member's name can't have this mark, for the same reason.
- What it did: Cy's plate reads "Started from plate 1 of Gecko by Bo nnA yb". The mark also turns a plate's heading round: with the title "Gecko" and U+202E, plate 12 is headed "Gecko21 etalp ,". The saved credit is right, so only a picture shows this.

**3. An entry against 1,000 bunched plates can take over a second.**
- Input: the figure in slow/bunched.py, with spots in steps from (30000, 30000). A bunch of n is `(i % 7, i // 7)` for each i below n. Enter this 1,000 times: a bunch of 31, the eight spots (±1016, ±421) and (±421, ±1016), and (970, 402). Then enter a bunch of 38, (2032, 842) and (2032, 843).
- Right answer: under a second, which NOTES.md says must always hold, even for bunched plates.
- What it did: the last entry took 0.95, 1.20 and 0.99 s in three runs, on an idle machine. An entry like the script's worst took 0.63 s there. The credit was right, and it takes a contrived layout.

### For the owner to decide
README.md or NOTES.md names each of these gaps. Each was tried, and could hurt a member.
- **Should a later edit move a tip that it didn't touch?** With the head at (100, 10) and the tail at (90, 95), the author renames Tail to Stinger, which keeps its spot. In a later save she removes the Head, and Stinger jumps to (100, 10). Growing a flap on the Head and renaming the Tail, in one save, moves it there too.
- **In a try that's under way, should a new flap go to its namesake's spot?** Try a Lizard plate on a variation that has a Fin in place of the Tail, and move any tip. The author removes the Fin, and later adds a Tail. That takes the Fin's (50, 90), not the plate's (100, 100), and the screen doesn't name it.
- **Should these copies go uncredited?** Bo sent Ann's exact spots to his own challenge, which has the same figure, and got her score with no credit. He got the same in her challenge by moving one slack tip 3%.
- **Should look-alike names be refused?** With Ann in the club, Bo could become "Аnn", with a Cyrillic А, or "Ａｎｎ", in full-width letters.
- **Should staff be able to take things down, or posting be limited?** An admin can't withdraw a member's plate or delete a locked challenge, so can't clear up after bug 2. One account posted hundreds of challenges, and another 2,000 plates, and neither was refused.

### Also tried, with nothing wrong
- The server: a visitor, a disabled member, a member and an admin acting on others' rows, extreme numbers and ids, and names that differ by case or invisible characters. Three members made about 300 entries and tries at once, with withdrawals and repeated test folds. The numbers, places, leads and credit points agreed with a separate count, and were the same after a kill and a restart.
- Tighten: about 1,600 random cases in Chromium, with up to 40 tips, lengths from 0.1 to 50, heaps, pins, grids and mirrors, checked in exact fractions. No held tip moved, no score fell, and no second press moved anything. Tips were left on one spot only where held ones shared it or the mirror line had too few crossings. The slowest took 0.8 s.
- The page: a try whose figure is edited in another tab, typing in a field and then clicking another tip, numbers that aren't valid, a drag that ends off the square, Back after an entry, two members' unfinished work on one device, and a plate's printed page.

## 2027-01-08, second review, at 9654ecd
This looked where the review above didn't: touch, typed positions with guides, the editor's drafts, accounts, mail and upgrades. The code hasn't changed since, so that review's bugs stand. There are four more, of which the last is small, and none makes the server's score wrong. Each was seen on the built program in Chromium. Touch was Chromium's emulation, and not a real phone.

### Bugs, worst first
**4. On a touch screen, tapping the next joint or tip throws away what was just typed.**
- Input: on the Lizard, choose "Post a variation". Tap the Tail, type a Length of 2, and tap the Head. Type the Name "Snout", and tap the left foreleg. Or arrange the Starfish, tap Arm 1, type 0 for Across, and tap Arm 2.
- Right answer: the tail is 2 long, the head is Snout, and Arm 1 is on the left edge. The same kinds of steps keep what's typed when they're done with a mouse, and so does tapping another field or Pin.
- What it did: the tail stayed 1.5, the head stayed Head, and Arm 1 stayed at 50 across. Each time a notice said "This page has changed, and your text may not have been saved. You had typed: “2”", or the like. It's the same at a phone's size and, for the editor, a tablet's.

**5. With two fingers on the square, one finger's drag throws the other's tip across the sheet.**
- Input: start from plate 1 of the Lizard in TICKET.md, which scores 0.24166. Put one finger on the left foreleg, at (0, 0), and a second on the tail, at (100, 100). Keep the second still, and slide the first to (6, 6).
- Right answer: the tail stays where it is, since its finger didn't move. The foreleg may follow its own finger, or stay.
- What it did: the tail jumped to (6.15, 6.15), the foreleg stayed, and the score fell to 0.02483. The jump is kept as unfinished work, though Undo takes it back. The editor does the same: with a second finger resting on the Tail, dragging the Head changed the tail's length from 1.5 to 1.8.

**6. With the diagonal mirror on, a tip with no twin goes only halfway to a typed position.**
- Input: start from that plate, choose "Diagonal mirror", and pick the tail, at (100, 100). Type 80 for Across and press Enter, and then do the same for Down.
- Right answer: (80, 80). It's what was typed, and it's on the mirror line. The screen says "Pick a tip to type its position", and the arrow keys already allow for this line.
- What it did: the tail went to (90, 90), and then to (85, 85), with no message. Typing 0 for both gave (25, 25), and each further 0 only halves what's left.

**7. A long name parts two twins without a word.**
- Input: in a variation of the Lizard, rename the left foreleg "Left foreleg with a small claw", which has the 30 characters that are allowed.
- Right answer: the name is refused, or the author is told that its twin's would be too long. NOTES.md says that the editor keeps twins alike, and the editor says that they're parted by taking the side out of the name.
- What it did: it took the name, and left the other as "Right foreleg", so they're no longer twins.

### For the owner to decide
README.md or NOTES.md names the first two gaps. Each was tried.
- **Should an edited figure outlast a reload once its challenge is deleted?** Ann added a pair of flaps in the editor, and an admin deleted the challenge. After a reload she was shown only her new title, with "Discard", and couldn't get the figure back.
- **Should strangers be able to join?** An address that nobody had invited joined with just its mailed code. That gives a member's access to every plate, and staff can't take down what it enters.
- **Should Start over ask first?** It's one press on an icon, and Undo lasts only while the screen is open. After Start over, a visit to the standings and a return, the unfinished work was gone for good.
- **Should a length take three decimals, or a sheet two?** A length of 1.414, for √2, is refused with just "Length: This isn't valid." If the next press is "Post it to the club", the challenge is posted with the old length. A 7-inch sheet, of 17.78 cm, is refused too.

### Also tried, with nothing wrong
- Accounts: inviting a member again, staff acting on an invited admin, a disabled invitation's link, joining with a member's or an invited address, and using a reset link twice. An invitation that was made while the mail relay was down arrived after a restart, and its link worked.
- The editor: one figure changed in two tabs, a reload before and after a plate locks it, and three quick presses of each button that posts.
- Unfinished work: signing out and in, a session that ends, an entry sent while the server is down with a move made meanwhile, and jumping through the history between two borrowed plates.
- An upgrade from the build at ae63867. Plates, credits, test folds, the scoreboard and unfinished work were all kept, and a page that was left open asked for a reload.
- Size: four shapes of 40 sticks, three of them with rivers, each with a run of 400 reworkings. No entry took over 0.03 s, and no standings over 0.6 s to appear. Also a scoreboard of 30 members, sorted and paged, the longest texts at a phone's width, and ten odd addresses.
