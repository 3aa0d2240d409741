// Setting a game up, and deleting it.
import calls { Edit, Seen }
import server/backend { After, Tx, User }
import ../share/picture { Side }
import ../share/words { labels_per_icon, max_word_length, max_words, split_words, Word }
import ./access
import ./game { Game, GuessCount, max_hosted_games, max_players, Phase, Player, Title }
import ./lobby
import ./state { State }

pub type TypedWords = Text where it.size <= 30_000, "That list is too long."

// What the host fills in.
pub data Setup {
  title: Title,
  words: TypedWords,
  first_side: Side = 16,
  guesses_needed: GuessCount = 2,
  has_fresh_eyes: Bool = false,
}

pub fn Setup.of_game(game: Game) -> Setup {
  Game { title, words, first_side, guesses_needed, has_fresh_eyes, .. } = game
  Setup { title, words: words.join(", "), first_side, guesses_needed, has_fresh_eyes }
}

// A code is read aloud and typed on phones, so it has no characters that look like others.
const code_characters = "ABCDEFGHJKMNPQRSTUVWXYZ23456789"
const code_length = 6

// Returns the new game's code. If it `follows` a finished one, that one's players are invited.
export mutation create(_user: User, setup: Setup, follows: Text? = none) -> After<NewGame, Text> {
  var code = ""
  for _ in 0..code_length {
    code.push(code_characters[Random.below(code_characters.size)])
  }

  After(NewGame { code, setup, follows })
}

data NewGame { code: Text, setup: Setup, follows: Text? }

NewGame is backend.Change {
  fn save(self, user: User, edit db: State, edit tx: Tx) -> Text {
    if db.games.has(@code) {
      fail calls.invalid("That game's code was taken. Please try again.")
    }

    if db.games.count_by(it => it.host, user.id) >= max_hosted_games {
      fail calls.invalid("You're the host of {max_hosted_games} games. Delete one to make room.")
    }

    db.games.insert(@code, checked_game(@setup, user.id, tx.now))
    db.players.put((@code, user.id), Player { joined: tx.now, is_designer: true })
    if @follows is some(earlier) { invite_players_of(edit db, user, earlier, @code) }
    @code
  }
}

fn invite_players_of(edit db: State, user: User, code: Str, next_code: Str) {
  seat = access.host_seat(db, user, code)
  if seat.game.phase is not :finished { fail calls.invalid("Finish the last game first.") }
  db.games.put(code, Game { ..seat.game, next_code })
}

export mutation change(user: User, edit db: State, code: Text, setup: Edit<Setup>) -> Setup {
  seat = access.host_seat(db, user, code)
  lobby.check_in_lobby(seat)
  Game { title, words, first_side, guesses_needed, has_fresh_eyes, .. } =
    checked_game(setup.over(Setup.of_game(seat.game)), seat.game.host_id, seat.game.created)
  changed = Game { ..seat.game, title, words, first_side, guesses_needed, has_fresh_eyes }
  db.games.put(code, changed)
  Setup.of_game(changed)
}

// Returns a new game that has this setup, or refuses a setup that can't be played.
fn checked_game(setup: Setup, host_id: Str, created: Moment) -> Game {
  Setup { title, words: typed, first_side, guesses_needed, has_fresh_eyes } = setup
  check_first_side(first_side)
  words = checked_words(typed)
  game = Game { host_id, title, created, words, first_side, guesses_needed, has_fresh_eyes }
  check_players_fit(game)
  game
}

fn check_first_side(side: Side) {
  if side < 12 {
    fail calls.invalid("Start at 12, 16 or 20 squares.", field: "first_side")
  }
}

fn check_players_fit(game: Game) {
  needed = game.players_needed()
  if needed > max_players {
    fail calls.invalid(
      "With fresh eyes, that needs {needed} players, and a game has room for {max_players}.",
      field: "guesses_needed",
    )
  }
}

fn checked_words(typed: Str) -> List<Word> {
  var words = List<Word>()
  for text in split_words(typed) {
    word = Word.of(text)
      else fail calls.invalid("Keep each word to {max_word_length} characters.", field: "words")
    words.push(word)
  }

  if words.size < labels_per_icon or words.size > max_words {
    fail calls.invalid("Enter {labels_per_icon} to {max_words} different words.", field: "words")
  }

  words
}

export mutation delete(user: User, edit db: State, code: Text, phase: Seen<Phase>) {
  seat = access.host_seat(db, user, code)
  phase.check_unchanged(seat.game.phase, "The game has moved on since you last saw it.")
  db.games.remove(code)
  _ = db.players.remove_range(:under(code))
  _ = db.icons.remove_range(:under(code))
  _ = db.answers.remove_range(:under(code))
  _ = db.old_words.remove_range(:under(code))
  _ = db.guesses.remove_range(:under(code))
  _ = db.peeks.remove_range(:under(code))
  _ = db.panels.remove_range(:under(code))
}
