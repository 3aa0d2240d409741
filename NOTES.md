# Notes

## Open questions
None.

## Rules that always hold
### Who may see and do what
- A **visitor** can only sign in or create an account.
- Anyone who is **signed in** can host a game. With a game's code they can see its name, its host and whether they can join. They see nothing else of a game that they haven't joined.
- A **player** sees who is playing, and guesses at the others' icons, or with fresh eyes, at those whose panels they're on.
- A **designer** is a player who is also dealt a word. Only they can draw or retouch their icon, or ask for another word for it.
- The **host** is a player who also sees the word list. They may draw and guess, since they aren't told who was dealt what. Only they can deal the words, move the game on, close or reopen it, end it, delete it or remove another player.
- **Staff and admins** look after accounts. In a game they're like anyone else.

### The game
1. Nobody judges their own icon.
2. Nobody judges an icon whose answer they've been shown. Working it out, as from the icon's survival, isn't being shown it.
3. An icon is decided exactly when the host ends a round and it has the required guesses at its present size. If most were right, it shrinks, or at 8 × 8 it wins. Otherwise it's eliminated, even on a tie.
4. Retouching never changes more squares than the round allows, however many times it's saved.
5. While an icon is in play, only its artist and those who have peeked are shown its word. The host isn't.
6. Nobody is shown which label another person picked. They see only totals, for sizes that are over, though a small total or a final score can make it plain.
7. Everyone who judges an icon at one size sees the same picture, and each has one guess at it.
8. An icon that has anything drawn on it is never left out.
9. The final table shows each icon as it was judged. If the game ended early, its last size may have had no guesses.
10. That an icon waits says nothing of whether its guesses were right.
11. Nobody joins a closed game. A game starts open, even a rematch, and its host can close or reopen it until it's over. While it's closed, those who are in play on, the page invites nobody, and anyone else with the code is told that it's closed, or at the end, that it's over.

### With fresh eyes
A player is *fresh* to an icon if they aren't its artist, and have never been on a panel of it. Latecomers are fresh too.

12. Only an icon's panel at a size may guess at that size, and a panel takes only fresh players. So nobody judges an icon at two sizes.
13. While an icon is in play and the game isn't over, nobody but its artist is sent its pictures or labels before they're on its panel. The host isn't, though they still see their word list.
14. An icon in play always has enough fresh players left for all its later sizes: the required guesses for each.
15. A panel gains players only as the guessing opens or reopens, and never loses one.
16. Only someone who has guessed at an icon may peek at it.

### Another word
17. A designer gets another word at most once in a game, and never once the guessing has started. Nobody else's word or drawing changes.
18. An icon's word is always one of its four labels.
19. Nobody is given a word that anyone in the game has or has given up, even if a short list then runs out.

### Drawings
20. What's on an artist's grid when they press "I'm done", or start the guessing as host, is what's handed in or judged, or else they're told that it wasn't saved.
21. A device that comes back from an outage never, by itself, replaces what was drawn on another meanwhile.
22. Undo never takes back what was drawn on another device.

## Other rules that a player would notice
### Setting up
- One person can be the host of up to 500 games, finished or not, and then has to delete one to make room.
- A game has 4 to 200 words, of up to 30 characters each. A repeated word counts once, whatever its capitals, its kinds of space or its invisible characters.
- The host picks a first size of 12, 16 or 20 squares. The sizes go 20, 16, 12, 10, 8.
- Dealing needs a designer, a word for each designer, and one more player than the guesses required.
- The setup can change, and players can leave or be removed, only before the deal. Someone who is removed can join again like anyone else. Whoever joins after the deal only guesses.
- An icon has the same four labels at every size, and they come from the host's list. Each is equally likely to be its word, even to someone who compares the labels of all the icons.
- With four words for each designer, no two icons share a label, and a word is revealed as soon as its icon is out. With fewer, the words are revealed at the end, nobody can peek, and an artist can rule out their own word, and any that they gave up, on another icon. The host alone is warned of that, beside the button that deals, and is told how many more words would avoid it.

### Drawing
- During the first drawing, **Another word** is beside the secret word. Once the designer confirms, they get a different word by chance, and a blank grid, and are no longer done. The button goes, and neither Undo nor another device brings the old drawing back. It costs no points, and nobody else is told.
- If icons don't share labels, the new word is one of the icon's other three labels, so there's always one to give. If they do, it's any word that nobody has been dealt, and it trades places with the old word in every icon's labels. If there's none, the designer is told so, and nothing changes.
- A drawing is saved as it's made, and is judged as it stands when the host starts the guessing. A grid that's still blank in the first round is left out, which isn't an elimination. The host is warned of that in the first drawing.
- What's drawn or handed in during an outage is saved when that ends. Until then the page asks before it's left, and tries once more if it's left anyway. Drawing after "I'm done" takes that back, in an outage too.
- A change isn't saved if another device has changed the icon, or just handed it in, since this one last heard. Its grid keeps its squares and says why, unless the other saved the same. Drawing or pressing "I'm done" there then replaces the other's work, and reloading takes it up. Undo and Redo there change only the grid. Each tab counts as a device.
- When a grid takes up a picture that was changed on another device, its Undo and Redo start afresh, and a stroke that's being held ends.
- **Start the guessing** first saves the host's own grid, with any squares that they add while it waits, and waits for nobody else's. If that can't be saved, or another device has made their icon differ from it, the guessing doesn't start and they're told why. Pressing again doesn't replace the other device's work.
- The host sets each round's retouch limit, from 1 to 20 squares, when ending the round before. Putting a square back frees a change.

### Guessing and results
- A guess can be changed until its round ends. Nobody is told if they were right while the icon is in play.
- An icon with too few guesses waits at its size when the round ends. It keeps its guesses, which stand, and can't be retouched.
- A player can peek at a word, unless that would leave its icon fewer judges than the guesses required. A guess that they've already made still counts, and can't be changed.
- An artist sees what their icon was mistaken for at its earlier sizes, and at its last one once it's out.
- A game ends when no icon is in play. Once the guessing has begun, the host can end it early. No more icons are then decided, but the guesses so far count in the table and the scores.
- A player scores 3 points for each size that their icon survived, by shrinking or winning, and 1 for each right guess. Equal points share a place.
- On a phone, each player's score is one line, with their place, name and points. If there's no winner, the results say that no icon won.
- If the host plays again, the last game's players are shown a link to the new one, until it's deleted.

### With fresh eyes
- Fresh eyes is off unless it's chosen in the setup, in a rematch too. Every player is told whether it's on. The results mention it only if it was.
- A game needs as many players as the required guesses times its number of sizes, plus one. A setup that needs more than 40 is refused, and so is a deal with too few, which says how many more are needed.
- As the guessing first opens on an icon at a size, it gets a panel, by chance. The panel's number is the icon's fresh players divided by the sizes left, this one included, rounded down. An icon that's left out gets none. Being on a panel uses a player up, even if they never guess.
- Each time the guessing reopens on an icon that waits, its panel gains a fresh stand-in for each guess that it lacks, as far as rule 14 allows.
- In round 1, nobody has two more icons to judge than anyone else. In any round, nobody is given an icon that leaves them two more than a fresh player who was passed over for it. A waiting icon doesn't count for a judge whose guess at it already stands, and does for one who has yet to guess.
- Someone who may not see an icon gets a covered card, with its number, size and count of guesses, and learns its fate as usual. Past judges watch it shrink, and are told why they can't guess.
- A player's icons to judge come first, and stay there for the round, even once they've guessed or peeked. Covered cards come last. A player with none to judge is told so.
- A peek needs no judge to spare, and progress counts only the panels' guesses.
