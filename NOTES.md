# Notes

## Open questions
None.

## Rules that must always hold
Who may do what:
- A visitor sees nothing of the club but the way in.
- A member sees every challenge, plate and test fold. They may post a challenge, enter a plate, start from anyone's plate, and record a test fold of any plate.
- Only staff see email addresses, invite and disable members, and load the starting challenges. Only admins give roles.

Names:
- Nobody can take a name that another member has, even if both ask at once, or one that's empty. Names are compared ignoring case, spaces and invisible characters. Those that are already saved stay.
- Nobody can take a name with a mark that sets the direction of text, from U+202A to U+202E or U+2066 to U+2069, and they're told why. Those that are already saved stay.
- Someone who is joining learns that a name is taken only once their address is confirmed, and can then choose another.

Challenges:
- Only the member who posted a challenge can change it. They or staff can delete it.
- Once a challenge has a plate, its stick figure never changes and it can't be deleted.

Plates:
- Every score is the server's own working from the plate's positions: the smallest, over every pair of tips, of their distance on the paper divided by their distance along the stick figure.
- A higher score stands ahead of a lower one, and a tie goes to the earlier entry.
- Nobody can enter a plate under another's account, or alter someone else's. That goes for staff and admins too.
- Once a plate is entered, its positions, score, number, date and credits never change, and it's never deleted.
- A borrowed arrangement always credits its source, which is an earlier plate. That's one of the same challenge, unless it was tried on another figure, and then the credit names the source's challenge too. That counts on the scoreboard as any other does.
- Nothing that a member writes can garble the credit on another's plate. No title, stick's name, caption or member's name turns round the words or numbers beside it, on screen or in print, even if it's already saved. Its own letters run as they were written.
- A new plate matches only plates that it's like, and no turn, flip, allowed swap or nudge hides a copy. Two arrangements are alike just when, with the sheet turned or flipped some way, their tips pair off one to one so that each is within 2% of the side from its partner, and any two are as far apart along the figure as their partners are.
- The scoreboard counts exactly the credits to other members that standing plates show, inherited or not. A plate gives a member one point at most.
- An entry takes under a second with 1,000 plates of 40 tips, even bunched ones.

Arranging:
- Tighten never lowers the score, as the server would work it out. Either it's strictly higher, with every tip on the square and every free tip obeying the guides, or nothing moves.
- No drag, key, typed position, twin or tightening ever moves a held tip. A tip is held if it's pinned, or if a mirror is on and its twin is pinned.
- When a plate is tried on another figure, each tip that has a namesake on the plate starts exactly on its spot.
- Trying a plate on another figure changes neither that plate nor any other unfinished work.

On the square and in the figure editor:
- What's typed goes only to the joint or tip that it was typed for. Picking another keeps it, by mouse or by touch.
- A finger moves only what it picked up, with its twin. While it holds a tip or a joint, any other on the drawing picks nothing and moves nothing, and lifting that doesn't end the drag.
- The editor keeps twins alike, and setting an angle never changes a length.

Test folds:
- A test fold is of a plate that exists, and only the member who folded it can record or remove it.

## Other rules that a member would notice
- A stick figure has 2 to 40 sticks, each with its own name and a length from 0.1 to 50. At least two meet at its center.
- Every tip is on the square, and no two are on the same spot.
- Plates are numbered in the order that the server receives them.
- Scores are compared exactly, and not as they're rounded for the page.
- A plate's maker can change its caption, withdraw it and put it back. A withdrawn plate leaves the standings, but can still be opened, borrowed and folded, and keeps the figure locked.
- A member has one test fold of each plate at most.
- A plate credits the one that it started from, in whichever challenge, and the earliest, the closest and the highest-scoring that it's like. The closest is the one whose furthest tip has moved least, under its best pairing. Of equally close ones, it prefers one with its own score. If one of those is its maker's own, it shows that one's credits to other members too.
- Two members can reach one arrangement by themselves, so the page says "matches", and never "copied".
- A finished size is the figure's longest path from tip to tip, times the score, times the sheet's side. It ignores the paper's thickness. The chosen sheet is remembered on the device.
- An unfinished arrangement is kept on the device until it's entered. There's one for each challenge, one for each plate that's borrowed, and one for each plate and challenge that it's tried on. Every tab shows the same one, and a move in one tab ends what the others can undo. If the author changes the figure, each tip keeps its spot by its flap's name, and a flap with a new name takes the spot of one that has gone. But until a tip has been moved or pinned, and after Start over, the tips go to the changed figure's starting spots.
- Any plate can be tried on another figure, even a withdrawn one. It's offered the other challenges that share at least two flap names with its figure, in the order of the list of challenges, 24 to a page. Names have to be exactly the same, and rivers don't count. A try stays open, and can be entered, if the figure then changes to share fewer.
- In a try, a tip with no namesake starts where it does when its challenge is opened afresh, even if that spot is taken, and the screen names those flaps. It says that they start in their usual spots only while they're all there. There are no pins at first, and Start over goes back to the starting spots. Opening a try enters nothing and locks nothing.
- Pinning and unpinning are steps to undo, and pins are part of the unfinished work. Start over clears them, even if no tip has moved. If the author changes the figure, a pin stays with its flap's name, and goes if that name has gone. A plate has no pins. A pinned tip has a square round it, and a twin that it holds has a dashed one.
- With the diagonal mirror on, a number that's typed in either field of a free tip with no twin sets both, at the nearest crossing if a grid is on. If the field showed that number already, it takes Enter.
- Tighten moves all free tips together, and shows the score before and after. It parts two tips that share a spot, unless both are held. If any two held tips share one, or the guides have too few spots for the tips, the score can't rise, so nothing moves. It's one step to undo, or none if nothing moved, and it enters nothing.
- Tighten obeys the guides that are on. With a grid, every free tip ends on a crossing. With a mirror, free twins end as exact mirror images, and a free tip with no twin ends on the line. If it finds nothing higher it says so, and mentions any guides.
- The same tips, pins and guides always tighten to the same result, and with no grid a second press gains under 0.1%. It takes under a second on the starting challenges, and under five with 40 tips. Anything that the member changes meanwhile, in any tab, wins over its result. That's a move, a pin, an undo or a guide, or a tip that's still in hand when it ends, but not picking a tip or typing a caption. It also stops if the figure changes or the member leaves the screen. The guides belong to one tab, and aren't kept.
- A pair is tight if its quotient is above the score by at most 0.5% of the score, compared exactly. So a limiting pair isn't one. Tight pairs get thin lines on the arranging screen and on a plate's own page, which also lists them, tightest first, with ties in the order of the tips.
- If a challenge is deleted while someone draws a variation of it, or edits it, their editor stays open with their figure, title and notes, and they can post those as a new challenge. After a reload, "Continue here" brings back a variation, but of an edit only the text is kept.
- Sticks named "Left …" and "Right …" are twins. The mirror moves them together. A stick that's renamed to be another's twin takes that one's length and mirrored angle, in the same step to undo. One that has a twin already takes it along, so that's refused if the twin's new name is taken.
- Twins that were saved unequal stay so, even when they're renamed together, and the editor says that their lengths differ. Typing a length or dragging sets both.
- In the editor, a drag is dropped if the figure changes in some other way meanwhile, as by Undo or Remove.
- The scoreboard counts plates that are standing. It counts every test fold, even of a withdrawn plate.
- Challenges are listed newest first, 24 to a page.
- The starting challenges belong to whoever loaded them. Loading them again adds only those that are missing.
- A member can change their name, which changes it on all their plates.
- Someone who is invited or disabled holds their name too. An admin that the settings add is called "Admin", or if that's taken, "Admin 2" and so on.
