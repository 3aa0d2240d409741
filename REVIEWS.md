# Reviews

## 2027-01-08, at 1cc1ba8
**Two bugs, and both lose a drawing without warning.** Each was seen in a scene, and in Chromium against the built server. I found none in the server's rules.

### Bug 1: pressing "I'm done" during a save hands in an older picture
**Input.** Ann has a 12 × 12 grid. She draws the top row (12 squares), and it's saved. Then either:
- **A short outage.** She goes offline, draws four more rows a second apart (60 squares in all), and presses "I'm done". The network is back 3 seconds later.
- **A slow connection.** With 500 ms of latency, she draws one more row (24 squares in all), and presses "I'm done" 600 ms later. It also happens with 150 ms of latency and a press at 370 ms, and with 1 s and a press at 1.2 s.

**Right answer.** The 60 or 24 squares on her grid are handed in. NOTES.md: "A drawing is saved as it's made", and "What's drawn in an outage is saved when that ends".

**What it did.** Her grid and the saved icon went back to the first 12 squares. The page said "Handed in", with no error, and the judges were shown the 12 squares. Undo brought back 48 of the 60, but not the last stroke.
- A retouch is lost in the same way: six changes at 10 × 10 were handed in as none.
- If nothing was saved before, the drawing is kept but isn't handed in, and she's told "Draw something first." beside it. In a scene: `tab.set_network(:late_reply(5s))`, tick a square, wait 700 ms, and click "I'm done".

### Bug 2: a device that comes back from an outage saves over what was drawn on another
**Input.** Ann's laptop goes offline, and she ticks 10 squares on it, 700 ms apart. A minute later she opens the game on her phone, draws 36 squares there, and presses "I'm done". Then the laptop's network comes back. Nobody touches the laptop.

**Right answer.** The phone's 36 squares stay, handed in. NOTES.md: "What's drawn in an outage is saved when that ends, unless another device has changed the icon meanwhile."

**What it did.** The laptop's 10 squares replaced the icon, on the phone too, and she was no longer done. The phone said "Saved", with no warning. In scenes, the phone's work was lost after 1 tick and a 10-second outage, 10 ticks and 4 minutes, and 30 ticks and 10 minutes. It was kept after 1 tick and a minute, which is the case that src/drawing.tests has, and after 10 ticks and 10 minutes.

### Known gaps, for the owner to decide
- **An artist can judge their own icon from a second account.** One joined an open game during the guessing, and its one right guess shrank the icon. The host couldn't remove it, since the words had been dealt.
- **Game codes can be tried without limit.** One account tried 6,660 in 3 seconds, and wasn't slowed. At that rate, finding one of 100 open games would take about an hour.
- **With fresh eyes and no spare players, one absent judge stalls an icon.** With seven players and two guesses required, it still had no stand-in after four rounds. Only a newcomer or ending the game gets past that.
- **A short list runs out of other words.** With four words and three designers, the second to ask was refused. If they know the list's length, that tells them that someone else has asked.
- **A save that names no word lands on the new grid** after Another word. Only a page left open from the previous release sends one.
- **Nothing limits the games of all hosts together.** Any account can keep 500, each with 24 KB of words.

### Smaller things
- During retouching, "Not everyone is done" tells the host that an icon "that hasn't been begun is left out". That's only true of the first drawing.
- On a wide screen, a designer's name of 100 letters with no space squeezes the final table's mistakes to a letter or two a line, and pushes the points out of view.

### What else I tried
- **The server:** a stranger's and a visitor's calls, five requests for another word at once, three endings of a round at once, and a kill and restart during the guessing. Also malformed pictures, word lists at their limits, and test/largest_game.py, which took 22 seconds.
- **The page:** a game of five sizes with HTML, emoji, Arabic and the longest words and names, with its results at widths from 390 to 1280 pixels. Also 40 strokes on a slow connection, a save whose reply is lost just before an outage, changing a guess on a bad network, Another word during an outage, and a double click on "End the round".
- I didn't try the mailed password links, or the staff's screens.
