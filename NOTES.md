# Notes

## Open questions
- **What becomes of an icon that has too few guesses when the round ends?** The brief only says that it isn't eliminated. Here it shrinks if most of its guessers were right, even if there was just one. Otherwise it waits at the same size, and keeps its guesses for the next round.
- **Is a tie "most"?** Here it isn't, so an icon that two of four guessers recognize is eliminated.
- **Does working an answer out count as being shown it?** Here it doesn't. The same people judge an icon at every size, so they may remember it, and its survival tells them that most of them were right. Fresh judges for each size would take a far larger group.
- **May the host play?** Here they may. They know the list, but not who was dealt what.

## Rules that always hold
### Who may see and do what
- A **visitor** can only sign in or create an account.
- Anyone who is **signed in** can host a game. With a game's code they can see its name and its host, and join it. They see nothing else of a game that they haven't joined.
- A **player** sees who is playing, and guesses at the others' icons.
- A **designer** is a player who is also dealt a word. Only they can draw or retouch their icon.
- The **host** is a player who also sees the word list. Only they can deal the words, move the game on, end it, delete it or remove another player.
- **Staff and admins** look after accounts. In a game they're like anyone else.

### The game
1. Nobody judges their own icon.
2. Nobody judges an icon whose answer they've been shown.
3. An icon is eliminated only after it has had the required number of guesses at its present size, and never if most of them were right.
4. An icon shrinks only if most of its guessers recognized it.
5. Retouching never changes more squares than the round allows, however many times it's saved.
6. While an icon is in play, only its artist and those who have asked for the answer are shown its word. The host isn't.
7. Nobody is shown which label another person picked.
8. Everyone who judges an icon at one size sees the same picture, and each has one guess at it.
