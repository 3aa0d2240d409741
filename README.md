# Readable at Eight Pixels

This is a drawing game for 2 to 40 people, in which you find out how small an icon can get before nobody can tell what it means.

A host enters some words and shares a code. Each *designer* is dealt a secret word, and draws it on a black and white grid. The other players pick its meaning from four labels. When the host ends a round, an icon that has had the required guesses shrinks if most of them were right, and is out if not. Its artist may retouch a few squares before it's judged again, and it wins if it's still recognized at 8 × 8. A final table shows what was mistaken for what at each size.

The host can also turn on *fresh eyes*. An icon is then judged at each size by a new *panel* of players, and is covered for those whose turn hasn't come. NOTES.md has the rest of the rules.

## Running it
You need Stet, and Node 22.15 or later. Run this in the project's folder, and wait until it says "Open http://127.0.0.1:8081":

    stet run --watch

It saves its games in data/, and prints its mail in the terminal in place of sending it.

### A first game
You can play both sides of this one yourself.

1. Open http://127.0.0.1:8081 and press **Create an account**. Enter `hal@example.com`, the name `Hal` and the password `a-password`, and press **Join**. Copy the code that the terminal prints under "Your code to join" into **Code**, and press **Join** again.
2. In a private window or another browser, do the same for `ann@example.com` and `Ann`.
3. As Hal, press **Host a game**, fill in this setup, and press **Create the game**.

   | Field | Value |
   |-|-|
   | Name of the game | `Friday` |
   | Words | `kite, owl, key, sun, anchor, bell, crown, duck` |
   | Sizes | Quick: 12 → 10 → 8 |
   | Guesses needed to decide an icon | `1` |
   | Fresh eyes | Off |

4. As Ann, type the six characters from Hal's screen into **Game code**, and press **Join the game**. As Hal, press **Deal the words**.
5. Each window now shows a secret word. In each, click some squares to draw it, and press **I'm done**. As Hal, press **Start the guessing**.
6. As Ann, pick Hal's word. As Hal, pick a label that isn't Ann's word, and press **End the round**. Ann's icon is out, and Hal's shrinks to 10 × 10.
7. As Hal, press **I'm done** and **Start the guessing**. As Ann, pick his word again. As Hal, press **End the round**, and his icon shrinks to 8 × 8.
8. Repeat step 7, and both windows show the results.

The words are dealt by chance. If Hal had "kite", and took Ann's "owl" for a duck, the final table is as follows. Hal has 9 points, and Ann has 3.

| Word | 12 × 12 | 10 × 10 | 8 × 8 |
|-|-|-|-|
| kite by Hal, Readable at 8 | 1 of 1 right | 1 of 1 right | 1 of 1 right |
| owl by Ann, Out at 12 × 12 | 0 of 1 right, 1 said duck | | |

## What's proved, and what's only tested
The three promises of SPEC.md are proved for every change that the server can make, and are checked again as each is saved.

1. **Nobody judges their own icon, or one whose answer they've been shown.** No guess is saved for an icon's artist, or for a player who has *peeked* by asking to see its word. A separate proof shows that the server's lookup of a word gives it to nobody else until the icon can no longer be judged.
2. **An icon is eliminated only after the required number of guesses** at its present size. The same goes for shrinking and winning.
3. **Retouching never changes more squares than the round allows,** however many times it's saved.

These are the main other things that are proved. `stet prove --list-claims` prints them all in full.

- Only the host moves a game on. Ending a round decides every icon that has had enough guesses, by whether most were right.
- Apart from shrinking, only its artist changes a picture, and never once it has had a guess at that size.
- An icon's word is one of its four labels, and is no other icon's word. It changes at most once, before the guessing, to a word that nobody has been dealt.
- With fresh eyes, only an icon's panel guesses at it, nobody judges it at two sizes, and enough players are left for its later sizes. A covered icon's picture and labels aren't in the cards, fates or easel that a player is sent.
- While an icon can still be judged, its word makes no difference to the screens that its judges are sent, or to the replies to their moves. That leaves out creating a game, dealing, opening the guessing, ending a round, and asking for another word when the list is so short that icons share labels. It says nothing of a word that was given up, or of hints in the labels or the timing.
- The server accepts a fair join, drawing, guess, peek, request for another word or ending of a round. It lets nobody join a closed game, and lets no save that names its device replace another's work unless it has heard of that.
- The page's record of a drawing keeps its unsaved squares, whatever it hears from the server.

The proofs trust Stet's store and signing in, take each account for one person, and say nothing of a call that panics or of rows that another release saved. Those about a guessed picture, an icon's word and having enough fresh players assume a store that began empty.

These are only tested:

- The rest of the page, and so the way from an artist's grid to what's judged, through outages and on two devices.
- That each designer is dealt exactly one icon, which the proofs that an artist's moves are accepted rely on.
- That words, labels and panels are chosen by chance, and that the judging is shared out.
- That the host can deal, open the guessing and end a game early.
- That no other route gives away a word or a covered icon, and that nobody is shown which label another player picked.
- How a picture shrinks, the final table, the scores and the accounts.

The tests compare random games with a plain version of the rules, break each rule on purpose, and try races, lost replies and crashes. They also play games of 40 through the built server.

## Known limits
- Second accounts aren't detected, so an artist could judge their own icon from one. Nobody can be removed after the deal, so the host should close the game to newcomers, and remove any strangers before dealing.
- Two players can have the same name, so a stranger could borrow a friend's.
- Nothing limits tries at game codes, or the number of games over all hosts.
- If a host's account is disabled, nobody can move their games on or end them.
- With fresh eyes and no spare players, one absent judge stalls an icon until a newcomer joins or the host ends the game.
- A short list can run out of other words. A designer who is refused one, and knows the list's length, can tell that someone else has asked.
- A page that's been left open since an earlier release can save over a new word's grid, or over another device's work.
- "The server can't be reached" can stay on screen after a drawing has been saved.
- A click that's refused at the retouch limit still takes back "I'm done".
- Some different words count as one, with no message, such as "Maße" and "Masse", or the flag emoji of England, Scotland and Wales. Chinese and Arabic commas don't separate words.
- On a wide screen, a very long name with no spaces squeezes the final table, and pushes the points out of view.
- The largest game's progress mixes two styles of number, as in "1560 of 1,560 guesses made."

## The code
    stet test       # checks the code and runs its tests, some of which need Chromium
    stet prove      # proves the claims
    stet release    # writes a release of the server, with the page in it, to out/

- src/state.stet has the tables, and src/rules.stet has the rules that every change to them must keep. src/access.stet says who may see and do what.
- A game goes through hosting, lobby, dealing, drawing, guessing, rounds and results in src/. src/games.stet gathers what one player sees.
- src/another_word.stet changes a designer's word, and src/hands.stet keeps the labels fair.
- src/panels.stet says how many join each panel, and src/workload.stet chooses who.
- share/picture.stet has the pictures and how they shrink, for both the server and the page.
- site/ is the page, and site/src/game_screen.stet is its main screen.
- site/src/saving.stet saves a drawing, from the record in site/src/sheet.stet. share/revision.stet says when another device has *overtaken* a change, by saving since its own device last heard.
- After changing a saved type, run `stet accept`.

The page uses Stet's look, data tables, dialogs, menus, toasts, tooltips, shortcuts, avatars, icons and undo. It leaves out the combobox's chips for the word list, since a plain text box suits 200 words better, and lets a host copy them all out again. Stet has no part for the drawing grid.

## Putting it online
Stet's pages are experimental, and `stet doc KNOWN.pages` lists their known bugs.

For a hosting service, run `stet release --verify --target x86_64-linux-gnu` and then `stet deploy docker`, which adds a Dockerfile and out/backup. Ship everything in out/, and give it these settings. `stet doc DEPLOY BACKUPS` has the rest. Back up before an upgrade, since an earlier release won't start on this one's data.
- HOST=0.0.0.0 serves other machines, and PORT is 8080 by default. HOSTS lists the names that people call it by, separated by commas, such as notes.example.com or a router's nas.lan or nas.fritz.box. The server refuses any other, apart from an address or a local name such as localhost.
- STET_BEHIND_PROXY=https says that a proxy in front of it handles TLS. With no proxy, as on a local network, set it to `none`. Passwords and cookies then travel unencrypted.
- DATA is the folder that it saves in, which has to be on a disk that lasts. After the first start, set DATA_THERE=1, so that it won't start empty if that disk is missing. Back it up with `out/backup --from FOLDER --to NEW_FOLDER`, and never with cp.
- ADMIN_EMAIL and ADMIN_PASSWORD add an admin, though the game needs none. Admins give roles, and can demote or disable each other. Staff can invite members and disable them. Use an address that's yours, since its mail can reset the password. If no admin can sign in, a new address adds another.
- SMTP is the mail relay's HOST:PORT, and SMTP_LOGIN is user:password@HOST if it needs a login. With SMTP=log, mail is printed in place of being sent. MAIL_FROM is the sender's address, and SITE_URL is where a mail's links lead.
