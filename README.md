# Readable at Eight Pixels

This is a drawing game for 2 to 40 people, in which you find out how small an icon can get before nobody can tell what it means.

A host enters some words and shares a code. Each *designer* is dealt a secret word, and draws it on a black and white grid. The other players pick its meaning from four labels. When the host ends a round, an icon that has had the required guesses shrinks if most of them were right, and is out if not. Its artist may retouch a few squares before it's judged again, and it wins if it's still recognized at 8 × 8. A final table shows what was mistaken for what at each size.

The host can also turn on *fresh eyes*. An icon is then judged at each size by a new *panel* of players, and is covered for those whose turn hasn't come. NOTES.md has the rest of the rules.

## Running it
You need Stet, and Node 22.15 or later. Run this in the project's folder, and wait until it says "Open http://127.0.0.1:8081":

    stet run --watch

It saves its games in data/, and prints its mail in the terminal in place of sending it.

### A first game
You can play both sides of this one yourself.

1. Open http://127.0.0.1:8081 and press **Create an account**. Enter `hal@example.com`, the name `Hal` and the password `a-password`, and press **Join**. Copy the code that the terminal prints under "Your code to join" into **Code**, and press **Join** again.
2. In a private window or another browser, do the same for `ann@example.com` and `Ann`.
3. As Hal, press **Host a game**, fill in this setup, and press **Create the game**.

   | Field | Value |
   |-|-|
   | Name of the game | `Friday` |
   | Words | `kite, owl, key, sun, anchor, bell, crown, duck` |
   | Sizes | Quick: 12 → 10 → 8 |
   | Guesses needed to decide an icon | `1` |
   | Fresh eyes | Off |

4. As Ann, type the six characters from Hal's screen into **Game code**, and press **Join the game**. As Hal, press **Deal the words**.
5. Each window now shows a secret word. In each, click some squares to draw it, and press **I'm done**. As Hal, press **Start the guessing**.
6. As Ann, pick Hal's word. As Hal, pick a label that isn't Ann's word, and press **End the round**. Ann's icon is out, and Hal's shrinks to 10 × 10.
7. As Hal, press **I'm done** and **Start the guessing**. As Ann, pick his word again. As Hal, press **End the round**, and his icon shrinks to 8 × 8.
8. Repeat step 7, and both windows show the results.

The words are dealt by chance. If Hal had "kite", and took Ann's "owl" for a duck, the final table is as follows. Hal has 9 points, and Ann has 3.

| Word | 12 × 12 | 10 × 10 | 8 × 8 |
|-|-|-|-|
| kite by Hal, Readable at 8 | 1 of 1 right | 1 of 1 right | 1 of 1 right |
| owl by Ann, Out at 12 × 12 | 0 of 1 right, 1 said duck | | |

## What's proved, and what's tested
The proofs are about the server, and one small part of the page. The rest of the page is only tested, so nothing proves the whole way from an artist's grid to what's judged. REVIEWS.md lists the bugs that reviews have found.

A player *peeks* by asking to see an icon's word. Icons *share labels* if the list has fewer than four words for each designer. With fresh eyes, an icon's *panel* is its judges at one size, and a player is *fresh* to it if they aren't its artist and have never been on a panel of it. A player's *board* is what the server sends for their screen of a game.

### Proved for every change
Nearly all of this is checked again on each save.
- **Judges.** A guess is saved only while the guessing at that icon is open, and never for its artist or for someone who has already peeked at it. A guess is its player's own, is one of the icon's labels, and can't be changed once its round is over.
- **Peeks.** A player can peek only for themselves, and never when icons share labels. Without fresh eyes, a peek leaves the icon enough judges. With fresh eyes, only someone who has guessed at the icon can peek.
- **Panels.** With fresh eyes, only an icon's panel can guess at it. A panel takes only fresh players, so nobody judges an icon at two sizes. It gains them only as the guessing opens on an icon in play, and never loses one. Other games have no panels.
- **Fresh players.** With fresh eyes, an icon in play always has enough fresh players to give the required guesses at each size that's still to come.
- **Fates.** An icon shrinks, wins or is eliminated only as the host ends a round, and only with the required guesses at its present size. Each icon that has them is eliminated unless most were right. If most were, it shrinks, or at 8 × 8 it wins. An icon is left out of the game only if its grid is blank when the guessing first opens.
- **Pictures.** However many times it's saved, a retouched icon differs from its shrunken picture by no more squares than the round allows. Apart from shrinking, only its artist changes it, and never once it has had a guess at that size. The pictures that are kept of its earlier sizes are the ones that were judged.
- **The deal.** Icons come only from the deal, and keep their artist. An icon's word is always one of its four labels, and is no other icon's word. Unless icons share labels, it isn't a label on any other icon either.
- **Another word.** An icon's word changes at most once, only at its artist's request, and only before the guessing first starts. Its grid is then blank, and its artist isn't done. The new word is one that nobody in the game has or has given up. Labels change only as a word is given up, and only if icons share them.
- **The game.** Nobody who hosts 500 games can add another. A game starts at 12, 16 or 20 squares, and only its host changes its setup or moves it on. Nobody joins it while it's closed. Its phases go in order, and after the deal its setup is fixed and nobody leaves. Deleting it removes all of its players, icons, words (even those given up), guesses, peeks and panels.

### Proved of particular calls
- **The server accepts these fair moves:**
  - joining an open game that isn't full or over
  - a drawing of the artist's present word, or a retouch within the limit, along with whether they're done, unless another device has overtaken it
  - a first request for another word, when there's one to give
  - a guess, or a change of mind (with fresh eyes, by someone on the panel)
  - a peek that the icon can spare (with fresh eyes, any by someone who has guessed)
  - the host's ending of a round.
- **A save replaces only what its device has heard of, or saved itself.** That goes by what the page says of itself, and a save that says nothing is let through.
- **If the host's page sends their grid, the guessing opens only with that as their icon.**
- **The page's record of a drawing keeps what's unsaved** (site/src/sheet.stet). "I'm done" hands in the picture that it holds. Neither news from the server nor the reply to an earlier save replaces unsaved squares, and Undo and Redo send nothing once another device has overtaken them. If news or a reply does change the picture, Undo is told to start afresh. That the grid, the buttons and the saves all use this record is only tested.
- **Asking for another word changes nobody else's word or drawing,** or whether they're done. A refusal changes nothing.
- **An icon waits, unchanged, exactly when it has too few guesses** as its round ends, whether they were right or wrong. That players are then sent the same either way is only tested.
- **The host, and nobody else, can close or reopen a game,** in any phase until it's over.
- **An icon's word is kept from its judges,** even the host, and from strangers, until it's out of play or the game ends. If icons share labels, it's kept until the game ends. Whatever the word is, they're sent the same board, list of games and invitation, and their moves get the same replies and save the same things. src/privacy.stet has the proofs, which leave out:
  - creating a game, dealing, opening the guessing and ending a round
  - asking for another word where icons share labels, since the new word has to avoid the others'
  - a word that has been given up
  - any hint in how the labels were chosen or ordered, or in how long a reply takes.
- **A covered icon stays covered.** While it's in play and the game isn't over, a fresh player, even the host, isn't sent its pictures or labels among the icons to judge, the icons' fates or their own drawing. Nor can they learn of them by trying to guess or peek. That nothing else gives them away, and that its panel is sent them, is only tested.
- **Each panel is the right size** (`panels.appoint`). An icon in play gets its share of its fresh players. One that's waiting gets a stand-in for each missing guess, as far as its later sizes can spare them. That this is done each time the guessing opens is only tested.
- **A word is given only to those who may know it** (`access.answer`). Its artist and its peekers may. The other players may once the game is over, or once the icon is out of play if icons don't share labels.
- **The guesses at a size are added up for a player only once that size or the game is over,** and only if they may know the word (`access.settled_picks`). That the right guesses are fetched for each size is only tested.
- **Only a game's players get its board.** Only the host's has the setup with the word list, or a warning of shared labels. It links to the next game just while that exists and has the same host.
- **The deal takes its words and labels from the list that it's given** (`hands.deal`), and the count of words to add is what a list lacks of four for each icon (`hands.words_to_add`). That both are given the host's list and the right number of designers is only tested.

### Where the proofs stop
They take the store's library and signing in on trust, and say nothing of a call that panics. To them a player is an account, so they don't stop someone who has two. They cover this version's changes, and not rows that another version saved. Four rules are proved only of a store that began empty: a picture never changes once it has had a guess, no icon is short of fresh players, an icon's word is one of its four labels and no other icon's word, and another word is one that nobody has been dealt.

**Checked by the compiler:** src/main.stet lists the functions that may open a saved word or guess, and those that may ask for a word, the undealt words, the picks or a count of right guesses. Only the deal, another word and a guess may make such a row, so other code can't make one up to compare a saved one with. It could still compare two saved rows, or misuse a function that's listed, which the proofs would notice only in the calls that they name. So src/access.tests tries every route for a leak of a word or a pick, in each phase up to the second round's guessing, with icons that shrink and icons that wait. With fresh eyes, it tries them for a covered icon's picture or labels, from the first guessing to the second.

**Only checked at run time:** that only staff set someone else's name, and that the list being dealt has no repeated word.

### Only tested
- That each designer is dealt exactly one icon. The proofs that an artist's fair moves are accepted rely on it.
- That the host can deal, open the guessing and end a game early.
- That no reply shows which label another player picked, apart from the final scores, which count each player's right guesses. This is tested on the boards of random games, and through every route in the phases above and in a finished game, except for ending a round or the game.
- That new games and rematches start open, and that fresh eyes is off unless chosen. That games saved by earlier releases are open, and play on without fresh eyes, was checked by hand.
- That panels are chosen by chance, and that the work is shared out. Round 1 is tried with every number of players, icons and sizes.
- That a setup which needs over 40 players is refused, the number of players that a lobby is said to lack, what a covered card shows, and the counts of progress.
- The table of mistakes, the scores, which phase follows a round, and that every blank grid is left out. src/random_games.tests compares random games, with fresh eyes and without, to a plain version of the rules, in src/model.tests.
- That the deal and another word are random, that an icon's four labels are different, and that all the icons' labels together give no hint of a word.
- That another word comes from the host's list, that there's always one to give if icons don't share labels, and that a picture of the old word isn't saved over the new grid. That no route tells anyone else of it is tested during the drawing, where icons don't share labels. That saved games have it too was checked by hand.
- That an artist is judged on their grid or told otherwise, that a device which comes back leaves another's work alone, and that Undo does. src/saving.tests plays random scenes of each, with outages and lost or late calls. That games saved before devices were told apart play on was checked by hand.
- That words which read the same count once, what a shrunken picture looks like, accounts, and the rest of the page.

The tests include races, stale screens, lost replies and crashes. src/rules.tests breaks each rule on purpose, and test/largest_game.py plays a game of 40 through the built server, with fresh eyes and without, has all 40 ask for another word and save from two devices at once, and hosts 500 more.

## The code
- src/state.stet has the tables and names the rules, which are in src/rules.stet. src/access.stet says who may see and do what.
- A game goes through hosting, lobby, dealing, drawing, guessing, rounds and results in src/. src/games.stet gathers what one player sees.
- src/another_word.stet changes a designer's word, and src/hands.stet keeps the labels fair.
- src/panels.stet says how many join each panel, and src/workload.stet chooses who.
- share/picture.stet has the pictures and how they shrink, for both the server and the page.
- site/ is the page, and site/src/game_screen.stet is its main screen.
- site/src/saving.stet saves a drawing, from the record in site/src/sheet.stet. share/revision.stet says when another device has *overtaken* a change, by saving since its own device last heard.
- After changing a saved type, run `stet accept`.

The page uses Stet's look, data tables, dialogs, menus, toasts, tooltips, shortcuts, avatars, icons and undo. It leaves out the combobox's chips for the word list, since a plain text box suits 200 words better, and lets a host copy them all out again. Stet has no part for the drawing grid.

## Putting it online
Stet's pages are experimental, and `stet doc KNOWN.pages` lists their known bugs.

For a hosting service, run `stet release --verify --target x86_64-linux-gnu` and then `stet deploy docker`, which adds a Dockerfile and out/backup. Ship everything in out/, and give it these settings. `stet doc DEPLOY BACKUPS` has the rest. Back up before an upgrade, since an earlier release won't start on this one's data.
- HOST=0.0.0.0 serves other machines, and PORT is 8080 by default. HOSTS lists the names that people call it by, separated by commas, such as notes.example.com or a router's nas.lan or nas.fritz.box. The server refuses any other, apart from an address or a local name such as localhost.
- STET_BEHIND_PROXY=https says that a proxy in front of it handles TLS. With no proxy, as on a local network, set it to `none`. Passwords and cookies then travel unencrypted.
- DATA is the folder that it saves in, which has to be on a disk that lasts. After the first start, set DATA_THERE=1, so that it won't start empty if that disk is missing. Back it up with `out/backup --from FOLDER --to NEW_FOLDER`, and never with cp.
- ADMIN_EMAIL and ADMIN_PASSWORD add an admin, though the game needs none. Admins give roles, and can demote or disable each other. Staff can invite members and disable them. Use an address that's yours, since its mail can reset the password. If no admin can sign in, a new address adds another.
- SMTP is the mail relay's HOST:PORT, and SMTP_LOGIN is user:password@HOST if it needs a login. MAIL_FROM is the sender's address, and SITE_URL is where a mail's links lead.
