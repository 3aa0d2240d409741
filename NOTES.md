# Notes

## Open questions
None.

## Rules that always hold
### Who may see and do what
- A **visitor** can only sign in or create an account.
- Anyone who is **signed in** can host a game. With a game's code they can see its name, its host and whether it's closed, and join it if it isn't. They see nothing else of a game that they haven't joined.
- A **player** sees who is playing, and guesses at the others' icons, or with fresh eyes, at those whose panels they're on.
- A **designer** is a player who is also dealt a word. Only they can draw or retouch their icon, or ask for another word for it.
- The **host** is a player who also sees the word list. They may draw and guess, since they aren't told who was dealt what. Only they can deal the words, move the game on, close or reopen it, end it, delete it or remove another player.
- **Staff and admins** look after accounts. In a game they're like anyone else.

### The game
1. Nobody judges their own icon.
2. Nobody judges an icon whose answer they've been shown.
3. No icon shrinks, wins or is eliminated with fewer than the required guesses at its present size.
4. An icon shrinks or wins only if most of its guessers recognized it, and is eliminated only if they didn't. A tie eliminates.
5. Retouching never changes more squares than the round allows, however many times it's saved.
6. While an icon is in play, only its artist and those who have asked for the answer are shown its word. The host isn't.
7. Nobody is shown which label another person picked. They see only totals, for sizes that are over, though a small total or a final score can make it plain.
8. Everyone who judges an icon at one size sees the same picture, and each has one guess at it.
9. An icon shrinks, wins or is eliminated only as the host ends a round, and ending one decides every icon that its guesses decide. It wins only at 8 × 8.
10. An icon that has anything drawn on it is never left out.
11. The final table shows each icon as it was judged. If the game ended early, its last size may have had no guesses.
12. That an icon waits says nothing of whether its guesses were right.
13. Nobody joins a closed game.

### With fresh eyes
A player is *fresh* to an icon if they aren't its artist, and have never been on a panel of it. Latecomers are fresh too.

14. Only an icon's panel at a size may guess at that size, and a panel takes only fresh players. So nobody judges an icon at two sizes.
15. While an icon is in play and the game isn't over, nobody but its artist is sent its pictures or labels before they're on its panel. The host isn't, though they still see their word list.
16. An icon in play always has enough fresh players left for all its later sizes: the required guesses for each.
17. A panel gains players only as the guessing opens or reopens, and never loses one.
18. Only someone who has guessed at an icon may peek at it.

### Another word
19. A designer gets another word at most once in a game, and never once the guessing has started.
20. An icon's word is always one of its four labels.
21. Nobody is given a word that anyone in the game has or has had, and nobody else's word or drawing changes.
22. A word that one designer gave up never goes to another, even if a short list then runs out.

### Drawings
23. What's on an artist's grid when they press "I'm done", or start the guessing as host, is what's handed in or judged, or else they're told that it wasn't saved.
24. A device that comes back from an outage never, by itself, replaces what was drawn on another meanwhile.
25. Undo never takes back what was drawn on another device.

## Other rules that a player would notice
- One person can be the host of up to 500 games, finished or not, and then has to delete one to make room. Nothing limits the total over all hosts.
- A game has 4 to 200 words, of up to 30 characters each. A repeated word counts once, whatever its capitals, its kinds of space or its invisible characters.
- The host picks a first size of 12, 16 or 20 squares. The sizes go 20, 16, 12, 10, 8.
- Dealing needs a designer, a word for each designer, and one more player than the guesses required, or with fresh eyes, the number below.
- The setup can change, and players can leave or be removed, only before the deal. Someone who is removed can join again, unless the game is closed. Whoever joins after the deal only guesses.
- The host can close a game to newcomers, or reopen it, at any time until it's over. Someone with the code is then told that the host has closed it, or once it's over, just that it's over. Those who are in play on, and the page stops inviting others. New games, rematches and games that were saved before there was closing start open.
- Second accounts aren't detected, and tries at codes aren't limited. Closing the game is the remedy.
- An icon has the same four labels at every size, and they come from the host's list. Each is equally likely to be its word, even to someone who compares the labels of all the icons.
- With four words for each designer, no two icons share a label, and a word is revealed as soon as its icon is out. With fewer, the words are revealed at the end, nobody can peek, and an artist can rule out their own word, and any that they gave up, on another icon.
- A short list can still be dealt. Whenever the lobby's list has fewer than four words for each designer, the host alone is warned of shared labels, beside the button that deals, and is told how many more words would avoid them.
- During the first drawing, **Another word** is beside the secret word. Once the designer confirms, they get a different word by chance, and a blank grid, and are no longer done. The button goes, and Undo doesn't bring the old drawing back. It costs no points, nobody else is told, and the new word is the icon's in every way. Saved games that are still in their first drawing have it too.
- If icons don't share labels, the new word is one of the icon's other three labels, which nobody has seen yet, so there's always one to give. If they do, it's any word that nobody has been dealt, and it trades places with the old word in every icon's labels. If there's none, the designer is told so, and nothing changes. If they know the list's length, they could then work out that others have asked.
- What was drawn for a word that has been given up isn't saved over the new grid, even from another device. Only a page that has been open since a release without Another word goes unchecked.
- A drawing is saved as it's made, and is judged as it stands when the host starts the guessing. A grid that's still blank in the first round is left out, which isn't an elimination. The host is warned of that in the first drawing, and not in retouching.
- What's drawn or handed in during an outage is saved when that ends. Until then the page asks before it's left, and tries once more if it's left anyway. Drawing after "I'm done" takes that back, in an outage too.
- A change isn't saved if another device has changed the icon, or just handed it in, since this one last heard. Its grid keeps its squares and says why, unless the other saved the same. Drawing or pressing "I'm done" there then replaces the other's work, and reloading takes it up. Undo and Redo there change only the grid. Each tab counts as a device, and only a page from a release without this check goes unchecked.
- When a grid takes up a picture that was changed on another device, its Undo and Redo start afresh, and a stroke that's being held ends. A hand-in alone leaves them as they are.
- **Start the guessing** first saves the host's own grid, with any squares that they add while it waits. If that can't be saved, or another device has made their icon differ from it, the guessing doesn't start and they're told why. Pressing again doesn't replace the other device's work. No other artist's saves are waited for.
- A guess can be changed until its round ends. Nobody is told if they were right while the icon is in play.
- An icon with fewer than the required guesses waits at its size when the round ends, right or wrong. It keeps its guesses, which stand, and can't be retouched. What was already decided in a saved game stays decided, however few its guesses.
- Working an answer out isn't being shown it. Without fresh eyes, the same people judge an icon at every size, though its survival tells them that most of them were right.
- A player can peek at a word, unless that would leave its icon fewer judges than the guesses required. With fresh eyes, it needn't have a judge to spare. A guess that they've already made still counts, and can't be changed.
- The host sets each round's retouch limit, from 1 to 20 squares, when ending the round before. Putting a square back frees a change.
- An artist sees what their icon was mistaken for at its earlier sizes, and at its last one once it's out.
- A game ends when no icon is in play. If the host ends it early, no more icons are decided, but the guesses so far count in the table and the scores.
- A player scores 3 points for each size that their icon survived, by shrinking or winning, and 1 for each right guess. The scores count each player's right guesses, even where that shows what they picked. Equal points share a place.
- If the host plays again, the last game's players are shown a link to the new one, until it's deleted.
- On a phone, each player's score is one line, with their place, name and points. If there's no winner, the results say that no icon won.

### With fresh eyes
- Fresh eyes is part of the setup. It's off unless chosen, in a rematch too, and in games that were saved before it existed. Every player is told whether it's on. The results mention it only if it was.
- A game needs the required guesses times its number of sizes, plus one. A setup that needs more than 40 players is refused, and so is a deal with too few, which says how many more are needed.
- As the guessing first opens on an icon at a size, it gets a panel, by chance. The panel's number is the icon's fresh players divided by the sizes left, this one included, rounded down. An icon that's left out gets none. Being on a panel uses a player up, even if they never guess.
- An icon that waits keeps its panel. Each time the guessing reopens on it, the panel gains a fresh stand-in for each guess that it lacks, as far as rule 16 allows.
- In round 1, nobody has two more icons to judge than anyone else. In any round, nobody is given a seat that leaves them two more than a fresh player who was passed over for it. A waiting icon doesn't count for a judge whose guess at it already stands, and does for one who has yet to guess.
- Someone who may not see an icon gets a covered card, with its number, size and count of guesses, and learns its fate as usual. Past judges watch it shrink, and are told why they can't guess.
- A player's icons to judge come first, and stay there for the round, even once they've guessed or peeked. Covered cards come last. A player with none to judge is told so.
- Progress counts only the panels' guesses.
