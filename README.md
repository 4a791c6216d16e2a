# Best Use of the Square

This is a web app in which a club of origami designers compete to fold the biggest model from one square. A member posts a model as a stick figure, which is a *challenge*. The others drag the tips of its flaps around a square, and enter their arrangements as numbered *plates*.

For each pair of tips, their distance on the paper is divided by their distance along the figure, and the smallest result is the plate's score. A higher score makes a bigger model, and a tie goes to the earlier plate. Any member can start from another's plate, which is then credited, or print it, or report having folded it.

## From starting the server to a first plate
You need Stet. In this folder, run:

    ADMIN_EMAIL=admin@example.com ADMIN_PASSWORD=a-long-paper-crane stet run --watch

1. Open http://127.0.0.1:8081, and sign in with that address and password.
2. Press **Load the starting challenges**, open **Lizard**, and press **Arrange the tips**.
3. Click each tip on the square, and type its position in **Across** and **Down**, pressing Enter after each number. Positions are in percent of the side, from the top left corner.

   | Tip | Across | Down |
   |-|-|-|
   | A, Head | 100 | 10 |
   | B, Left foreleg | 0 | 0 |
   | C, Right foreleg | 50 | 0 |
   | D, Left hind leg | 45 | 75 |
   | E, Right hind leg | 0 | 100 |
   | F, Tail | 100 | 100 |

4. The score is now 0.24166. Press **Enter this plate**.
5. The standings show Plate 1 by Admin in 1st place, with a score of 0.24166. From a 24 cm sheet, that lizard is 20.3 cm from tip to tip.

Ctrl+C stops the server. What it has saved stays in data/.

## What else members can do
**Arrange the tips.** A tip can be dragged, moved with the arrow keys or typed in, and a grid and a mirror are there as *guides*. To be entered, each tip needs a spot of its own on the square. Red lines join the *limiting pairs*, which set the score, so those are the tips to part next. Thin dashed lines join the *tight pairs*, which are above the score by at most 0.5%.

**Tighten an arrangement.** Tighten squeezes out the slack, by moving all the free tips together. It refines the layout that's there, and needn't find the best possible score: another layout may do better, and on a grid it may miss a better set of crossings. To keep a tip where it is, pick it and press **Pin**, or P.

**Try a plate on another figure.** A plate's page offers to carry its layout to any other challenge that shares at least two flap names with it, such as a variation. Each tip starts on its namesake's spot, and a plate that's entered from there credits the one that was tried.

**Join the club.** Anyone can join with a code that's mailed to them. On your own machine, `stet run` prints the mail. Staff invite and disable members. Admins give roles, and can demote or disable each other. If the server is started with no settings it has no admin, but the six starting figures are also templates in the editor.

## Working on the code
[NOTES.md](NOTES.md) has the club's rules, and [AGENTS.md](AGENTS.md) has what to keep to in a change. This command checks the proofs and runs the tests, which need Node 22.15 or later, Python 3 and Chromium:

    stet prove && stet test --scripts

Begin reading with share/scoring.stet, which works out a score for both the server and the page. Then read src/state.stet, which has the saved data and its rules. The rest of the server is in src/, and the page is in site/src/, where arrange_screen.stet and bench.stet lead to all that happens on the square. Most tests are *scenes*, which run the real page against the real server. They're in the .tests files in src/.

## Limits
- Anyone who confirms an email address may join. `anyone_may_join` in share/joining.stet makes it by invitation.
- A match allows each tip to move by 2% of the side. So a copy by eye with one tip moved further goes uncredited, even if its score is the same.
- An entry is compared only with the plates of its own challenge, and not with those of another that has the same figure.
- Names are compared ignoring case, spaces and invisible characters. Look-alike letters from other alphabets aren't caught, such as a Cyrillic А for the A of Ann. A name with a mark that sets the direction of text is refused. Members who already shared a name, or had such a mark, still do.
- Staff can't take down a plate, a caption or a locked challenge. They can only disable its maker's account.
- There's no limit on how much a member posts. A script can bury the real challenges under its own, or slow everyone's saves, since each entry is compared with all of its challenge's plates.
- The list of figures to try goes through every challenge. With 5,000 of 40 flaps, that took 0.05 s.
- A contrived entry against 1,000 bunched plates of 40 tips has taken 1.2 s, though an entry should take under a second.
- Renaming a left twin to a name of 30 characters parts it from its twin, with no message.
- A length with three decimals is refused, and posting then keeps the old length.
- When one flap is removed and another renamed, unfinished work may give the renamed one the wrong spot.
- After an author's later edit, unfinished work may move a renamed flap's tip, or give a new flap a spare spot in place of its namesake's.

## What's proved
Stet's prover has shown that each rule below holds for every input of the code that works it out. That the page gives that code the right figure, plate, pins and guides, and shows its answers correctly, is only tested.

**What's saved.** These rules hold for every change that the server can make, and are also checked as it's saved:
- A plate's score is worked out from its positions.
- Once a challenge has a plate, its figure never changes and it isn't deleted.
- Only its author changes a challenge, and only they or staff delete it.
- Nobody enters or alters another's plate, or records or removes another's test fold.
- Plates are numbered and dated as they arrive. After that only a plate's caption and its withdrawal change, and it's never deleted.
- A plate's sources are all earlier plates. Only the one that it was tried from can be in another challenge.
- Nobody takes a name that's empty, is another member's, or has a direction mark. Comparing names and finding the marks (src/spelling.stet) is only tested, and so is that a free name is accepted.

**Scores.** These rules are proved in share/figure.stet and share/scoring.stet:
- The distance between two tips is the total length of the sticks between them. The span, by which a finished model is measured, is the longest such distance.
- Every arrangement of a figure's tips gets a score, which is exactly the smallest of its pairs' quotients.
- The limiting pairs are all those that have that quotient, and no others.
- The tight pairs are all those whose quotient is above the score by at most 0.5% of it, and no others. They're in order, tightest first, with ties in the order of the tips.
- The proofs stop at exact fractions. Turning those into decimals, centimeters, circles, lines and lists is only tested.

**Tighten and pins.** A tip is *held* if it's pinned, or if a mirror is on and its twin is pinned. These rules are proved in site/src/tightening.stet and site/src/guides.stet:
- Tighten's search isn't proved, so its answer is checked on every call, and nothing moves if that fails. The check is proved. An answer that passes scores strictly higher by the server's own code, has each tip on a spot of its own on the square, leaves every held tip where it was, and has every free tip obeying the guides.
- `Guides.move`, which does every drag, arrow key and typed position, never moves a held tip, even as a twin.
- Finding each tip's twin is only tested. So are where a key or a typed number aims a tip, and that a free tip does move.

**Twins in the editor.** Twins are sticks such as "Left wing" and "Right wing". These rules are proved in site/src/shaping.stet:
- Setting an angle gives the stick that angle and its twin the mirrored one, and changes no length.
- Renaming a stick, typing its length or dragging it never leaves twins that aren't mirror images, unless they were twins already and their lengths and angles are unchanged. A rename changes no other stick's length or angle.
- Which names are twins is only tested. So are adding a pair, that a rename is accepted, and the warning that lengths differ.

**Trying a plate on another figure.** These rules are proved in site/src/origin.stet:
- Each tip that has a namesake on the plate starts exactly on its spot. The other tips start where they would afresh, and the screen is given just those to name.
- That covers the starting spots alone. Once a tip has been moved or pinned, the unfinished work takes over. How that's kept, and how it follows a change to the figure, is only tested.
- A try's unfinished work is stored under a name that no other work has. This assumes that no challenge's id has a slash.
- Which figures are offered is only tested.

**Entries and credits.** These rules are proved in src/plates.stet, src/matching.stet, src/likeness.stet, src/pairing.stet and src/credits.stet:
- An entry is refused just when its challenge or its source is missing, the figure has changed, a tip has no spot of its own, or it says that it was tried from its own challenge. Otherwise its positions, caption and source are saved as they were sent, and no other plate changes.
- Two arrangements are alike just when their tips pair off one to one, with the sheet turned or flipped if need be. Each tip has to be within 2% of the side from its partner, and any two have to be as far apart along the figure as their partners are.
- Of the plates in its own challenge that an entry is like, it credits the first, the closest and the best, even if they're withdrawn.
- So a copy that's like its original credits it, or else a look-alike that scores higher, or ties and came earlier. An exact repeat credits the first plate with that arrangement and that score.
- A copy of another challenge's plate, or one with a tip moved over 2%, isn't recognized. It credits its source only if the page names that, as it does after "Start from this plate" or a try. That the page does so is only tested.
- A new plate is never said to match one that it's unlike. Plates that an earlier release saved keep the credits that it gave them.
- A plate is sent to the page with a credit for each of its sources. The credit names the source's maker, and its challenge if that's a different one. That it's drawn in the right order is only tested.
- Reworking one's own plate, or trying it on another figure, keeps its credits to other members, however often that's done. That it inherits none from its maker's unrelated plates is only tested.

**Standings.** These rules are proved in src/ranking.stet, src/listing.stet and src/standings.stet:
- A plate is sent with its own maker, positions, score and place. Its place is one more than the number of standing plates that score higher, or that tie and came earlier. A withdrawn plate has none, and the leader is the one in first place.
- "All plates" has every standing plate, "Members' best" has each member's highest, and "Mine" has all of the reader's. Each is in order of place, with withdrawn plates last, and its pages skip and repeat nothing.
- That each challenge is sent with its own leader is only tested. So are the caption, the date and the number of test folds that are sent with a plate.
- The first screen is sent at most 24 challenges. Which ones they are is only tested.

The proofs take the store's word for its rows, and sign-in's for who is calling. Apart from working out a score, they don't rule out a panic, which would end one request. Of the rows that another release saved, only the scores are checked.

## What's only checked at run time
The server checks on every change that only staff set someone else's name. It checks the limits on figures, positions and texts as each call comes in.

## What's only tested
The rest of the page is only tested, and so are the scoreboard and who can read what. It's also only tested that a valid challenge, caption or test fold is accepted and saved as it was sent. src/routes.tests compares the standings, credits and scoreboard with a plain list over random steps, and src/scoreboard.tests compares each member's points with the credits that plates show. Other tests cover races, lost replies, crashes, screens that are out of date, unfinished work that's open in two tabs or whose figure is revised, and editors whose challenge is deleted.

src/touching.tests runs random taps, typing and up to three fingers on the square and in the editor. That's Chromium's emulation of touch, and not a real phone.

test/directions.py puts direction marks and right-to-left letters in titles, names, captions and notes, and measures where Chromium draws each letter, on screen and in print. No other browser is tried.

That Tighten finds anything is only tested. On random figures, pins and guides, site/src/tightening.tests checks that it parts tips that share a spot, and that a second press moves nothing. Scenes check that a change made meanwhile wins. test/tightening.py times it in Chromium, where it took under 0.1 s on the starting challenges and under 0.4 s with 40 tips.

slow/bunched.py checks that an entry takes under a second with 1,000 bunched plates of 40 tips. The slowest took 0.5 s on one machine, and 0.95 s on another. It doesn't try the bunch that has taken 1.2 s. The script runs for some minutes, so it isn't part of `stet test`.

Members share every challenge, plate and fold, so no table is private. Email addresses are for staff alone, and src/access.tests checks that changing one changes no reply to another member or a visitor.

## Stet's parts
The page uses the look, data_table, undo, icons, avatar, dialog, toasts, tabs, menus, tooltips and shortcuts. It leaves out zoomable, since a drag on a drawing has to move a tip and a plate already fits the screen, and tree_view, since a figure is edited on its drawing. Tight pairs are a numbered list and not a data_table, since they have one column and one order. The figures to try a plate on are a list of links in one order too, with data_table's pagination. It doesn't use uploads: test folds have no photos, because this toolchain can't strip a photo's location.

## Putting it online
Stet's pages are experimental.

For a hosting service, run `stet release --verify --target x86_64-linux-gnu` and then `stet deploy docker`, which adds a Dockerfile and out/backup. Ship everything in out/, and give it these settings. `stet doc DEPLOY BACKUPS` has the rest.
- HOST=0.0.0.0 serves other machines, and PORT is 8080 by default. HOSTS lists the names that people call it by, separated by commas, such as notes.example.com or a router's nas.lan or nas.fritz.box. The server refuses any other, apart from an address or a local name such as localhost.
- STET_BEHIND_PROXY=https says that a proxy in front of it handles TLS. With no proxy, as on a local network, set it to `none`. Passwords and cookies then travel unencrypted.
- DATA is the folder that it saves in, which has to be on a disk that lasts. After the first start, set DATA_THERE=1, so that it won't start empty if that disk is missing. Back it up with `out/backup --from FOLDER --to NEW_FOLDER`, and never with cp.
- ADMIN_EMAIL and ADMIN_PASSWORD add an admin. Use an address that's yours, since its mail can reset the password. If no admin can sign in, a new address adds another.
- SMTP is the mail relay's HOST:PORT, and SMTP_LOGIN is user:password@HOST if it needs a login. MAIL_FROM is the sender's address, and SITE_URL is where a mail's links lead.
