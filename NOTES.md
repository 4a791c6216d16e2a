# Notes
These are the club's rules. [README.md](README.md) says which are proved, and its Limits say where the program falls short of them.

## Rules that must always hold
Who may do what:
- A visitor sees nothing of the club but the way in.
- A member sees every challenge, plate and test fold. They may post a challenge, enter a plate, start from anyone's plate, and record a test fold of any plate that exists.
- Only the member who posted a challenge can change it. They or staff can delete it.
- Nobody can enter a plate under another's account, alter someone else's, or record or remove another's test fold. That goes for staff and admins too.
- Only staff see email addresses, invite and disable members, and load the starting challenges. Only admins give roles.

Names and other writing:
- Nobody can take a name that's empty, or that another member has, even if both ask at once. Names are compared ignoring case, spaces and invisible characters. Someone who is joining learns that a name is taken only once their address is confirmed, and can then choose another.
- Nobody can take a name with a mark that sets the direction of text, from U+202A to U+202E or U+2066 to U+2069, and they're told why.
- No title, stick's name, caption or member's name turns round the words or numbers beside it, on screen or in print, even if it's already saved. So nobody can garble the credit on another's plate. Its own letters run as they were written.

Plates:
- Every score is the server's own working from the plate's positions: the smallest, over every pair of tips, of their distance on the paper divided by their distance along the stick figure.
- A higher score stands ahead of a lower one, and a tie goes to the earlier entry. Scores are compared exactly, and not as they're rounded for the page.
- Once a challenge has a plate, its stick figure never changes and it can't be deleted.
- Once a plate is entered, its positions, score, number, date and credits never change, and it's never deleted.
- An entry takes under a second with 1,000 plates of 40 tips, even bunched ones.

Credits:
- A borrowed arrangement always credits its source, which is an earlier plate. A plate's sources are the one that it started from, and the earliest, the closest and the highest-scoring of those in its challenge that it's like. If a source is its maker's own, the plate shows that one's credits to other members too. A credit names the source's challenge if that's a different one.
- A new plate matches only plates that it's like, and no turn, flip, allowed swap or nudge hides a copy. Two arrangements are alike just when, with the sheet turned or flipped some way, their tips pair off one to one so that each is within 2% of the side from its partner, and any two are as far apart along the figure as their partners are.
- The scoreboard counts exactly the credits to other members that standing plates show, inherited or not. A plate gives a member one point at most.

Arranging:
- Tighten never lowers the score, as the server would work it out. Either it's strictly higher, with every tip on the square and every free tip obeying the guides, or nothing moves. With a grid, a free tip ends on a crossing. With a mirror, free twins end as exact mirror images, and a free tip with no twin ends on the line.
- No drag, key, typed position, twin or tightening ever moves a held tip. A tip is held if it's pinned, or if a mirror is on and its twin is pinned. Any other is free.
- When a plate is tried on another figure, each tip that has a namesake on the plate starts exactly on its spot. The try changes neither that plate nor any other unfinished work.

On the square and in the figure editor:
- What's typed goes only to the joint or tip that it was typed for. Picking another keeps it, by mouse or by touch.
- A finger moves only what it picked up, with its twin. While it drags a tip or a joint, any other finger on the drawing picks nothing and moves nothing, and lifting that doesn't end the drag.
- Sticks named "Left …" and "Right …" are twins, and the editor keeps them alike. Typing a length or dragging sets both, and setting an angle never changes a length. A stick that's renamed to be another's twin takes that one's length and mirrored angle, in the same step to undo. One that has a twin already takes it along, so that's refused if the twin's new name is taken. Twins that were saved unequal stay so until a length is set, and the editor says that their lengths differ.

## Other rules that a member would notice
Members:
- A member can change their name, which changes it on all their plates.
- Someone who is invited or disabled keeps their name from others too. Deleting an invitation frees its name. An admin that the settings add is called "Admin", or if that's taken, "Admin 2" and so on.

Challenges and the editor:
- Challenges are listed newest first, 24 to a page.
- The starting challenges belong to whoever loaded them. Loading them again adds only those that are missing.
- A stick figure has 2 to 40 sticks, each with its own name and a length from 0.1 to 50. At least two meet at its center.
- In the editor, a drag is dropped if the figure changes in some other way meanwhile, as by Undo or Remove.
- If a challenge is deleted while someone draws a variation of it, or edits it, their editor stays open with their figure, title and notes, and they can post those as a new challenge. After a reload, "Continue here" brings back a variation, but of an edit only the text is kept.
- If a plate locks a figure while its author is changing it, they can post their changes as a new challenge, or discard those to the figure and save the rest.

Plates:
- A plate's maker can change its caption, withdraw it and put it back. A withdrawn plate leaves the standings, but can still be opened, borrowed, tried and folded, and keeps the figure locked.
- A member has one test fold of each plate at most.
- The scoreboard counts plates that are standing. It counts every test fold, even of a withdrawn plate.
- The closest plate to an entry is the one whose furthest tip has moved least, under its best pairing. Of equally close ones, one with the entry's own score is preferred. Two members can reach one arrangement by themselves, so the page says "matches", and never "copied".
- A finished size is the figure's longest path from tip to tip, times the score, times the sheet's side. It ignores the paper's thickness. The chosen sheet is remembered on the device.
- Tight pairs are drawn on the arranging screen and on a plate's own page, which also lists them.

Unfinished work:
- An unfinished arrangement is kept on the device, with its pins, until it's entered. There's one for each challenge, one for each plate that's borrowed, and one for each plate and challenge that it's tried on. Every tab shows the same one, and a move in one tab ends what the others can undo.
- If the author changes the figure, each tip keeps its spot and its pin by its flap's name. A flap with a new name takes the spot of one that has gone, but not its pin. Until a tip has been moved or pinned, and after Start over, the tips go to the changed figure's starting spots.
- Pinning and unpinning are steps to undo. Start over puts the tips on their starting spots and clears the pins, even if no tip has moved. A plate has no pins, so work that starts from one has none at first. A pinned tip has a square round it, and a twin that it holds has a dashed one.
- On the square, Undo, Redo or a pin in the middle of a drag first puts the tip down where it is, as a step to undo.

Guides and Tighten:
- The guides belong to one tab, and aren't kept. A mirror moves twins together.
- With the diagonal mirror on, a free tip with no twin goes as far down as across. So an arrow key moves it both ways, and a number that's typed in either field sets both, at the nearest crossing if a grid is on. If the field showed that number already, it takes Enter.
- Tighten is one step to undo, or none if nothing moved, and it enters nothing. It shows the score before and after, or says that it found nothing higher and mentions any guides. It parts two tips that share a spot, but nothing moves if both are held, or if the guides have too few spots for the tips. The same tips, pins and guides always give the same result, and with no grid a second press gains under 0.1%. It takes under a second on the starting challenges, and under five with 40 tips.
- Anything that the member changes while Tighten works, in any tab, wins over its result. That's a move, a pin, an undo or a guide, or a tip that's still in hand when it ends, but not picking a tip or typing a caption. It also stops if the figure changes or the member leaves the screen.

Trying a plate on another figure:
- The figures on offer come in the order of the list of challenges, 24 to a page. Their flaps' names have to be exactly the same, and rivers don't count. A try stays open, and can be entered, if the figure then changes to share fewer than two.
- A tip with no namesake starts in its usual spot even if that's taken. The screen names those flaps, and says that they start in their usual spots only while they're all there. Opening a try enters nothing and locks nothing.
