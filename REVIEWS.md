# Reviews

Bugs 1, 2 and 3 have since been fixed, and so have Undo across devices and the false warning in retouching.

## 2027-01-08, at 1cc1ba8
**Two bugs, and both lose a drawing without warning.** Each was seen in a scene, and in Chromium against the built server. I found none in the server's rules.

### Bug 1: pressing "I'm done" during a save hands in an older picture
**Input.** Ann has a 12 × 12 grid. She draws the top row (12 squares), and it's saved. Then either:
- **A short outage.** She goes offline, draws four more rows a second apart (60 squares in all), and presses "I'm done". The network is back 3 seconds later.
- **A slow connection.** With 500 ms of latency, she draws one more row (24 squares in all), and presses "I'm done" 600 ms later. It also happens with 150 ms of latency and a press at 370 ms, and with 1 s and a press at 1.2 s.

**Right answer.** The 60 or 24 squares on her grid are handed in. NOTES.md: "A drawing is saved as it's made", and "What's drawn in an outage is saved when that ends".

**What it did.** Her grid and the saved icon went back to the first 12 squares. The page said "Handed in", with no error, and the judges were shown the 12 squares. Undo brought back 48 of the 60, but not the last stroke.
- A retouch is lost in the same way: six changes at 10 × 10 were handed in as none.
- If nothing was saved before, the drawing is kept but isn't handed in, and she's told "Draw something first." beside it. In a scene: `tab.set_network(:late_reply(5s))`, tick a square, wait 700 ms, and click "I'm done".

### Bug 2: a device that comes back from an outage saves over what was drawn on another
**Input.** Ann's laptop goes offline, and she ticks 10 squares on it, 700 ms apart. A minute later she opens the game on her phone, draws 36 squares there, and presses "I'm done". Then the laptop's network comes back. Nobody touches the laptop.

**Right answer.** The phone's 36 squares stay, handed in. NOTES.md: "What's drawn in an outage is saved when that ends, unless another device has changed the icon meanwhile."

**What it did.** The laptop's 10 squares replaced the icon, on the phone too, and she was no longer done. The phone said "Saved", with no warning. In scenes, the phone's work was lost after 1 tick and a 10-second outage, 10 ticks and 4 minutes, and 30 ticks and 10 minutes. It was kept after 1 tick and a minute, which is the case that src/drawing.tests has, and after 10 ticks and 10 minutes.

### Known gaps, for the owner to decide
- **An artist can judge their own icon from a second account.** One joined an open game during the guessing, and its one right guess shrank the icon. The host couldn't remove it, since the words had been dealt.
- **Game codes can be tried without limit.** One account tried 6,660 in 3 seconds, and wasn't slowed. At that rate, finding one of 100 open games would take about an hour.
- **With fresh eyes and no spare players, one absent judge stalls an icon.** With seven players and two guesses required, it still had no stand-in after four rounds. Only a newcomer or ending the game gets past that.
- **A short list runs out of other words.** With four words and three designers, the second to ask was refused. If they know the list's length, that tells them that someone else has asked.
- **A save that names no word lands on the new grid** after Another word. Only a page left open from the previous release sends one.
- **Nothing limits the games of all hosts together.** Any account can keep 500, each with 24 KB of words.

### Smaller things
- During retouching, "Not everyone is done" tells the host that an icon "that hasn't been begun is left out". That's only true of the first drawing.
- On a wide screen, a designer's name of 100 letters with no space squeezes the final table's mistakes to a letter or two a line, and pushes the points out of view.

### What else I tried
- **The server:** a stranger's and a visitor's calls, five requests for another word at once, three endings of a round at once, and a kill and restart during the guessing. Also malformed pictures, word lists at their limits, and test/largest_game.py, which took 22 seconds.
- **The page:** a game of five sizes with HTML, emoji, Arabic and the longest words and names, with its results at widths from 390 to 1280 pixels. Also 40 strokes on a slow connection, a save whose reply is lost just before an outage, changing a guess on a bad network, Another word during an outage, and a double click on "End the round".
- I didn't try the mailed password links, or the staff's screens.

## 2027-01-08, second review, at b4edc08
**One new bug, which loses part of the host's own drawing.** It's less serious than the two above, since it needs a bad connection and the host is told afterward. Those two are still open, as the code hasn't changed. I found none in the server, the accounts or an upgrade.

### Bug 3: a host who starts the guessing loses their own unsaved strokes
**Input.** Hal is the host and a designer, with a 12 × 12 grid. Ann and Bo have handed in. Hal doesn't press "I'm done" during a save, and has one device, so this is neither bug above. I saw each case in Chromium against the built server.
- **A short outage.** Hal goes offline, and draws five rows a second apart (60 squares). He presses "Start the guessing", reads "Each icon will be judged as it stands", and presses "Start anyway". The network is back 3 seconds later.
- **A slow connection.** He has handed in the top row. With 1 s of latency, he draws a second row, and 400 ms later two more (48 squares in all). 400 ms after that he presses "Start the guessing", and isn't asked to confirm.

**Right answer.** The 60 or 48 squares that were on his grid when he pressed are judged, or else he's warned before the guessing starts. He drew them first, on the same page. NOTES.md: "A drawing is saved as it's made, and is judged as it stands when the host starts the guessing", and "What's drawn in an outage is saved when that ends".

**What it did.** The guessing opened on 12 of the 60 squares, or 24 of the 48. Only then was he told "The game has moved on, so that change to your icon wasn't saved", and by then the icon can't be changed.
- A retouch is lost in the same way: of five changes at 10 × 10, made in an outage, one was judged.
- Nothing was lost in tries with latencies from 0 to 500 ms, in which he was asked to confirm.

### More gaps, for the owner to decide
- **Disabling a host strands their games.** Neither a player nor an admin who joined could end the round, end the game or close it, and a player couldn't leave. So nobody sees the results.
- **Two players can have the same name.** The lobby showed two rows of "Ann, Designer", with nothing to tell them apart. README.md's remedy for strangers is for the host to remove anyone they don't know, which a borrowed name defeats.
- **Undo on one device takes back what was drawn on another.** After 12 squares on one and 24 more on a second, one Undo on the first left both blank. Redo brought all 36 back.

### Smaller things
- An artist who has handed in a retouch with no changes left, and then clicks one more square, is no longer done, though the click is refused and the picture is the same.
- The flag emoji of England, Scotland and Wales count as one word, and the last two are dropped with no message. So is "Masse" after "Maße".
- Chinese and Arabic commas don't separate words, so "猫，狗，鱼，鸟" is refused with "Enter 4 to 200 different words."
- The largest game's progress reads "1560 of 1,560 guesses made."

### What else I tried
- **Accounts:** invitations that were repeated, withdrawn, disabled or sent to a member, and staff acting on an invited admin. Also a reset link after a change of password, an invitation opened in someone else's browser, the People screen on a phone, ADMIN_EMAIL naming a member, and SITE_URL with a slash or a path.
- **An upgrade:** 48 games saved by the build at 93bc6ad, in every phase, with and without shared labels. All played to the end on this build, with Another word in those that were still being drawn. A second server on the same data was refused.
- **Drawing on one device:** 150 random scenes of ticks, Undo and Redo, with outages, lost and late replies, and kills of the server. None lost a square. In Chromium: a drag off the grid, two fingers, Fill and Mirror at the retouch limit, an outage just after a save's reply, and a session that ended with strokes unsaved.
- **The rest of the page:** lost replies to creating, dealing and Another word, guesses in a long outage, a Peek dialog left open as the round ended, changing the setup, a rematch, sorting the final tables, and high-contrast mode.
- **Load:** 40 open tabs followed 1,560 guesses in 49 seconds. The slowest guess took 25 ms, and every tab had caught up within half a second of the last.
- **Not tried:** the Dockerfile, backups and a verified release, whose tools weren't installed. `stet release` itself passed. Nor did I try a real mail relay, or any browser but Chromium.
