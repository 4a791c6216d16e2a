# Best Use of the Square

A club scoreboard for origami designers. One member posts a model as a stick figure, and the others drag its flap tips around a square to make it come out bigger. For each pair of tips, their distance on the paper is divided by their distance along the figure, and the smallest result is the score. The standings are numbered plates, which anyone can borrow, print or report having folded.

    ADMIN_EMAIL=you@example.com ADMIN_PASSWORD=… stet run --watch    # at http://127.0.0.1:8081
    stet prove && stet test --scripts

Sign in as that admin, and press **Load the starting challenges**. The server also starts with no settings. It then has no admin, but the same six figures are templates in the editor. Anyone can join with a code that's mailed to them, which `stet run` prints. Staff invite and disable members. Admins give roles, and can demote or disable each other. The tests need Node 22.15 or later, Python 3 and Chromium.

[NOTES.md](NOTES.md) has the club's rules. To read the code, begin with share/scoring.stet, which both sides run, and src/state.stet, which has the saved data and its rules. The page is in site/.

## What's proved
These hold for every change that the server can save:
- A plate's score is the smallest of its pairs' quotients, exactly. Adding up the sticks between two tips is only tested, against another algorithm.
- Once a challenge has a plate, its figure never changes and it isn't deleted.
- Only its author changes a challenge, and only they or staff delete it.
- Nobody enters or alters another's plate, or records or removes another's test fold.
- Plates are numbered and dated as they arrive. After that only a plate's caption and its withdrawal change, and it's never deleted.
- A new plate is saved with the earlier ones that it was found to match, and any source that it names exists. Finding the matches, and showing the credits, are only tested.

It's also proved that ranking keeps just the plates that aren't withdrawn, with higher scores first and ties in order of entry. Fetching those plates, and cutting them into pages, are only tested.

## What's only tested
That a valid call is accepted and saved as it was sent, who can read what, and everything on the page. The tests include races, lost replies, crashes and screens that are out of date. Members share every challenge, plate and fold, so no table is private. Email addresses are for staff alone.

A copy that's made by eye, with a tip moved by more than 2% of the side, isn't recognized.

## Stet's parts
The page uses the look, data_table, undo, icons, avatar, dialog, toasts, tabs, menus, tooltips and shortcuts. It leaves out zoomable, since a drag on a drawing has to move a tip and a plate already fits the screen, and tree_view, since a figure is edited on its drawing. It doesn't use uploads: test folds have no photos, because this toolchain can't strip a photo's location.

## Putting it online
Stet's pages are experimental.

For a hosting service, run `stet release --verify --target x86_64-linux-gnu` and then `stet deploy docker`, which adds a Dockerfile and out/backup. Ship everything in out/, and give it these settings. `stet doc DEPLOY BACKUPS` has the rest.
- HOST=0.0.0.0 serves other machines, and PORT is 8080 by default. HOSTS lists the names that people call it by, separated by commas, such as notes.example.com or a router's nas.lan or nas.fritz.box. The server refuses any other, apart from an address or a local name such as localhost.
- STET_BEHIND_PROXY=https says that a proxy in front of it handles TLS. With no proxy, as on a local network, set it to `none`. Passwords and cookies then travel unencrypted.
- DATA is the folder that it saves in, which has to be on a disk that lasts. After the first start, set DATA_THERE=1, so that it won't start empty if that disk is missing. Back it up with `out/backup --from FOLDER --to NEW_FOLDER`, and never with cp.
- ADMIN_EMAIL and ADMIN_PASSWORD add an admin. Use an address that's yours, since its mail can reset the password. If no admin can sign in, a new address adds another.
- SMTP is the mail relay's HOST:PORT, and SMTP_LOGIN is user:password@HOST if it needs a login. MAIL_FROM is the sender's address, and SITE_URL is where a mail's links lead.
