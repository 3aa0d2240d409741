# Notes

## Open questions
- **What becomes of an icon that has too few guesses when the round ends?** The brief only says that it isn't eliminated. Here it shrinks if most of its guessers were right, even if there was just one, so a single guess can make a winner. Otherwise it waits at the same size, and keeps its guesses for the next round.
- **Is a tie "most"?** Here it isn't, so an icon that two of four guessers recognize is eliminated.
- **Does working an answer out count as being shown it?** Here it doesn't. The same people judge an icon at every size, so they may remember it, and its survival tells them that most of them were right. A lone guesser then knows the word for certain. Fresh judges for each size would take a far larger group.
- **May a game have fewer than four words for each designer?** Here it may. An artist can then find their own word among another icon's labels, and rule it out.
- **May the host play?** Here they may. They know the list, but not who was dealt what.
- **Should one person be able to use two accounts?** Nothing stops it here, and they could then judge their own icon. Everyone sees who has joined.
- **Should a guess count if its player then peeks?** Here it does, since they made it before they were shown the word. They can't change it.
- **Should a host be able to keep someone out?** Here anyone with the code can join, and nobody can be removed after the deal. A code has six characters, and nothing limits how many a signed-in stranger may try.
- **May the scores show who guessed right?** Here they count each player's right guesses, which in a game with one icon and one round says who picked its word.
- **Is 500 games for each host the right limit?** The brief has none, but each game stays in memory until it's deleted. Nothing limits the total over many accounts.

## Rules that always hold
### Who may see and do what
- A **visitor** can only sign in or create an account.
- Anyone who is **signed in** can host a game. With a game's code they can see its name and its host, and join it. They see nothing else of a game that they haven't joined.
- A **player** sees who is playing, and guesses at the others' icons.
- A **designer** is a player who is also dealt a word. Only they can draw or retouch their icon.
- The **host** is a player who also sees the word list. Only they can deal the words, move the game on, end it, delete it or remove another player.
- **Staff and admins** look after accounts. In a game they're like anyone else.

### The game
1. Nobody judges their own icon.
2. Nobody judges an icon whose answer they've been shown.
3. An icon is eliminated only after it has had the required number of guesses at its present size, and never if most of them were right.
4. An icon shrinks only if most of its guessers recognized it.
5. Retouching never changes more squares than the round allows, however many times it's saved.
6. While an icon is in play, only its artist and those who have asked for the answer are shown its word. The host isn't.
7. Nobody is shown which label another person picked. They see only totals, for sizes that are over, though a small total or a final score can make it plain.
8. Everyone who judges an icon at one size sees the same picture, and each has one guess at it.
9. An icon shrinks, wins or is eliminated only as the host ends a round, and ending one decides every icon that its guesses decide. It wins only at 8 × 8.
10. An icon that has anything drawn on it is never left out.
11. The final table shows each icon as it was judged. If the game ended early, its last size may have had no guesses.

## Other rules that a player would notice
- One person can be the host of up to 500 games, finished or not, and then has to delete one to make room.
- A game has 4 to 200 words, of up to 30 characters each. A repeated word counts once, whatever its capitals, its kinds of space or its invisible characters.
- The host picks a first size of 12, 16 or 20 squares. The sizes go 20, 16, 12, 10, 8.
- Dealing needs a designer, a word for each designer, and one more player than the guesses required.
- The setup can change, and players can leave or be removed, only before the deal. Someone who is removed can join again. Whoever joins after the deal only guesses.
- An icon has the same four labels at every size, and they come from the host's list. Each is equally likely to be its word, even to someone who compares the labels of all the icons.
- With four words for each designer, no two icons share a label, and a word is revealed as soon as its icon is out. With fewer, the words are revealed at the end, and nobody can peek.
- A drawing is saved as it's made, and is judged as it stands when the host starts the guessing. If it's changed on two devices, the later save wins. What's drawn in an outage is saved when that ends, unless another device has changed the icon meanwhile. Until then the page asks before it's left. A grid that's still blank in the first round is left out, which isn't an elimination.
- A guess can be changed until its round ends. Nobody is told if they were right while the icon is in play.
- A player can peek at a word, unless that would leave its icon fewer judges than the guesses required. A guess that they've already made still counts.
- The host sets each round's retouch limit, from 1 to 20 squares, when ending the round before. Putting a square back frees a change. An icon that's waiting for guesses can't be retouched.
- An artist sees what their icon was mistaken for at its earlier sizes, and at its last one once it's out.
- A game ends when no icon is in play. If the host ends it early, no more icons are decided, but the guesses so far count in the table and the scores.
- A player scores 3 points for each size at which their icon was recognized, and 1 for each right guess. Equal points share a place.
- If the host plays again, the last game's players are shown a link to the new one, until it's deleted.
