# Readable at Eight Pixels

A drawing game for 2 to 40 people. A host enters some words and shares a code. Each designer is dealt a secret word, and draws it on a black and white grid. The others pick its meaning from four labels. When the host ends a round, the icons that most guessers recognized shrink, and their artists retouch a few squares. An icon wins if it's still recognized at 8 × 8. At the end, a table shows what was mistaken for what at each size.

    stet run --watch    # serves it at http://127.0.0.1:8081, and needs Node 22.15 or later
    stet test           # checks the code and runs its tests, one of which needs Chromium
    stet prove          # proves the claims
    stet release        # writes a release of the server, with the page in it, to out/

Anyone can create an account, with a code that's mailed to them. `stet run` prints that mail in place of sending it, and so does a built server with `SMTP=log`. To try a game by yourself, sign in from two browsers, and set the guesses needed to 1.

## What's proved, and what's tested
These are **proved** for every mutation, taking the store's library on trust. They're also checked on every save.
- No guess is saved for an icon's artist, for someone who has peeked at its word, or once that icon or its game is over.
- An icon is eliminated only after the required number of guesses at its present size.
- However many times it's saved, a retouched icon differs from its shrunken picture by no more squares than the round allows.
- Apart from shrinking, only its artist changes an icon's picture, and not while the guessing is open.
- Players make only their own guesses, and only the host changes a game's setup or its phase.

These are **proved of one function** each. That the rest of the code uses them properly is only tested.
- `access.answer` gives an icon's word only to its artist, to someone who has peeked, or once the icon or its game is over. The compiler checks that only it, three functions beside it and the rules can read a saved word or guess.
- `access.guess_refusal` never turns away a fair first guess.
- `rounds.verdict` follows the majority, given the counts. That a saved fate matches the guesses is checked on every save, by a separate count.

The rest is **only tested**: dealing, shrinking, the final table, the scores, keeping strangers out, that no reply hints at a word or at another player's pick, and all of the page. The tests include races, stale screens, lost replies and crashes, and test/largest_game.py plays a game of 40 through the built server.

## The code
- src/state.stet has the tables and names the rules, which are in src/rules.stet. src/access.stet says who may see and do what.
- A game goes through hosting, lobby, dealing, drawing, guessing, rounds and results in src/. src/games.stet gathers what one player sees.
- share/picture.stet has the pictures and how they shrink, for both the server and the page.
- site/ is the page, and site/src/game_screen.stet is its main screen.
- After changing a saved type, run `stet accept`.

The page uses Stet's look, data tables, dialogs, menus, toasts, tooltips, shortcuts, avatars, icons and undo. It leaves out the combobox's chips for the word list, since a plain text box suits 200 words better, and lets a host copy them all out again. Stet has no part for the drawing grid.

## Putting it online
Stet's pages are experimental, and `stet doc KNOWN.pages` lists their known bugs.

For a hosting service, run `stet release --verify --target x86_64-linux-gnu` and then `stet deploy docker`, which adds a Dockerfile and out/backup. Ship everything in out/, and give it these settings. `stet doc DEPLOY BACKUPS` has the rest.
- HOST=0.0.0.0 serves other machines, and PORT is 8080 by default. HOSTS lists the names that people call it by, separated by commas, such as notes.example.com or a router's nas.lan or nas.fritz.box. The server refuses any other, apart from an address or a local name such as localhost.
- STET_BEHIND_PROXY=https says that a proxy in front of it handles TLS. With no proxy, as on a local network, set it to `none`. Passwords and cookies then travel unencrypted.
- DATA is the folder that it saves in, which has to be on a disk that lasts. After the first start, set DATA_THERE=1, so that it won't start empty if that disk is missing. Back it up with `out/backup --from FOLDER --to NEW_FOLDER`, and never with cp.
- ADMIN_EMAIL and ADMIN_PASSWORD add an admin, though the game needs none. Admins give roles, and can demote or disable each other. Staff can invite members and disable them. Use an address that's yours, since its mail can reset the password. If no admin can sign in, a new address adds another.
- SMTP is the mail relay's HOST:PORT, and SMTP_LOGIN is user:password@HOST if it needs a login. MAIL_FROM is the sender's address, and SITE_URL is where a mail's links lead.
