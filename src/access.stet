// Who may see and do what. Queries and mutations get their rows from these functions, and don't
// test the user themselves.
import calls
import server/backend { Tx, User }
import server/private_rows
import ../share/picture { Picture, Side }
import ../share/words { Word }
import ./game { Game, Player }
import ./icon { Guess, Icon }
import ./rules
import ./state { Answers, Guesses, IconKey, State }

// ## Games and players

// A user's place in a game. Only this module can make one, so no export can skip the check, or ask
// as someone else.
pub check Seat { pub readonly code: Text, pub readonly user_id: Text, pub readonly game: Game }

pub fn Seat.is_host(self) -> Bool { @game.host_id == @user_id }

// Returns none if there's no such game, or if the user hasn't joined it.
pub fn find_seat(db: State, user: User, code: Str) -> Seat? {
  claim (result is not none)
    == (db.games.row(code) is not none and db.players.row((code, user.id)) is not none)
  claim if result is some(found) {
    found.code == code and found.user_id == user.id and db.games.row(code) == found.game
  }

  game = try db.games.get(code)
  if not db.players.has((code, user.id)) { return none }
  Seat { code, user_id: user.id, game }
}

pub fn seat(db: State, user: User, code: Str) -> Seat {
  find_seat(db, user, code) else fail calls.not_found("You aren't playing in that game.")
}

pub fn host_seat(db: State, user: User, code: Str) -> Seat {
  found = seat(db, user, code)
  if not found.is_host() { fail calls.forbidden("Only the host can do that.") }
  found
}

// A Seat holds a whole word list, so a caller should get these games' seats one at a time.
pub fn joined_codes(db: State, user: User) -> List<Text> {
  db.players.all_with_key(it => it.user, user.id).keys().map(((code, _)) => copy code)
}

// The code is the invitation, so whoever has it may join, unless the host has closed the game.
pub fn game_to_join(db: State, code: Str) -> Game {
  db.games.get(code) else fail calls.not_found("There's no game with that code.")
}

// The game that follows may have been deleted, and its code may even have gone to a stranger's.
pub fn next_code(db: State, viewer: Seat) -> Text? {
  code = try viewer.game.next_code
  if db.games.get(code)?.host_id == viewer.game.host_id { copy code } else { none }
}

// Everyone in the game, with their user ids, in the order that they joined.
pub fn players(db: State, viewer: Seat) -> List<(Text, Player)> {
  rows = db.players.all().under(viewer.code).map(row => (copy row.key().1, row.value()))
  rows.sorted_by(((_, player)) => player.joined)
}

// A player may leave, and the host may remove anyone else.
pub fn check_may_remove(viewer: Seat, player_id: Str) {
  if player_id == viewer.game.host_id { fail calls.forbidden("The host can't leave the game.") }
  if player_id != viewer.user_id and not viewer.is_host() {
    fail calls.forbidden("Only the host can remove another player.")
  }
}

// ## Icons and their words

// The game's icons, with their numbers.
pub fn icons(db: State, viewer: Seat) -> List<(Int, Icon)> {
  claim every (number, found) in result { db.icons.row((viewer.code, number)) == found }

  db.icons.all().under(viewer.code).map(row => (row.key().1, row.value()))
}

pub fn icon(db: State, viewer: Seat, number: Int) -> Icon {
  db.icons.get((viewer.code, number)) else fail calls.not_found("There's no such icon.")
}

pub fn own_icon(db: State, viewer: Seat) -> (Int, Icon)? {
  claim if result is some((number, found)) {
    db.icons.row((viewer.code, number)) == found and found.artist_id == viewer.user_id
  }

  for (_, number) in db.icons.keys_in(:under(viewer.code)) {
    found = db.icons.get((viewer.code, number)) else continue
    if found.artist_id == viewer.user_id { return (number, found) }
  }

  none
}

// An icon's word, if the viewer may be shown it.
pub fn answer(db: State, viewer: Seat, number: Int) -> Word? {
  // Whoever is shown a word is someone whose guesses at that icon `State.rules` refuses for good.
  spec may_know = db.icons.row((viewer.code, number)) is some(shown)
    and (shown.artist_id == viewer.user_id
      or db.peeks.row((viewer.code, number, viewer.user_id)) is not none
      or (shown.status is not :in_play and not viewer.game.shares_labels)
      or viewer.game.phase is :finished)
  claim if may_know and db.answers.row((viewer.code, number)) is some(saved) {
    result == saved.read(private_rows.read_as(saved.owner))
  } else {
    result is none
  }

  icon = try db.icons.get((viewer.code, number))
  is_told = icon.artist_id == viewer.user_id or has_peeked(db, viewer, number, viewer.user_id)
  if not is_told and not is_revealed(viewer.game, icon) { return none }
  stored = try db.answers.get((viewer.code, number))
  copy try stored.read(private_rows.read_as(stored.owner))
}

// If icons share labels, one's word would rule out a label on another, so they all wait for the
// end.
fn is_revealed(game: Game, icon: Icon) -> Bool {
  game.phase is :finished or (icon.status is not :in_play and not game.shares_labels)
}

pub fn has_peeked(db: State, viewer: Seat, number: Int, player_id: Str) -> Bool {
  db.peeks.has((viewer.code, number, player_id))
}

// Says why the viewer may not ask for this icon's word, or none if they may.
pub fn peek_refusal(db: State, viewer: Seat, number: Int, icon: Icon) -> Text? {
  if answer(db, viewer, number) is not none { return "You already know this icon's word." }
  if viewer.game.phase is not :guessing { return "The guessing isn't open." }
  if icon.status is not :in_play { return "That icon is no longer in play." }
  if viewer.game.shares_labels {
    return "These icons share labels, so one word could give away another."
  }

  // Someone who has guessed will never be needed again, so the icon can always spare them.
  if viewer.game.has_fresh_eyes {
    if panel_side(db, viewer, number, viewer.user_id) is some(side)
        and has_guessed(db, viewer, number, side, viewer.user_id) {
      return none
    }

    return "You can peek only at an icon that you've guessed at."
  }

  // Without this, an artist's friends could make the icon impossible to decide.
  judges = db.players.count_under(viewer.code) - 1 - db.peeks.count_under((viewer.code, number))
  if judges <= viewer.game.guesses_needed { return "This icon can't spare any more judges." }
  none
}

// Says why an artist may not ask for another word for their icon, or none if they may.
pub fn another_word_refusal(db: State, viewer: Seat, number: Int, icon: Icon) -> Text? {
  if not icon.is_in_first_drawing(viewer.game) {
    return "The guessing has started, so it's too late for another word."
  }

  if db.old_words.has((viewer.code, number)) { return "You've already had another word." }
  none
}

// The words of the list that nobody has, or has given up. Showing these would hint at the icons'
// words, so this takes a Tx, which no query has.
pub fn undealt_words(db: State, _tx: Tx, viewer: Seat) -> List<Word> {
  claim every word: Word {
    result.has(word) == (viewer.game.words.has(word) and rules.is_undealt(db, viewer.code, word))
  }

  present = words_in(db.answers, viewer.code)
  given_up = words_in(db.old_words, viewer.code)
  viewer.game.words.filter(word => not present.has(word) and not given_up.has(word))
}

fn words_in(answers: Answers, code: Str) -> List<Word> {
  claim every word: Word {
    result.has(word) == any number: Int {
      answers.row((code, number)) is some(saved)
        and saved.read(private_rows.read_as(saved.owner)) == word
    }
  }

  answers.keys_in(:under(code)).filter_map(key => {
    stored = try answers.get(key)
    copy stored.read(private_rows.read_as(stored.owner))
  })
}

// ## Panels

// The size at which a player is or was on an icon's panel, if they ever have been.
pub fn panel_side(db: State, viewer: Seat, number: Int, player_id: Str) -> Side? {
  db.panels.get((viewer.code, number, player_id))
}

// Whether the viewer may be sent an icon's pictures and labels.
pub fn may_see(db: State, viewer: Seat, number: Int, icon: Icon) -> Bool {
  not viewer.game.has_fresh_eyes
    or viewer.game.phase is :finished
    or icon.status is not :in_play
    or icon.artist_id == viewer.user_id
    or panel_side(db, viewer, number, viewer.user_id) is not none
}

// Whether the icon is a player's to judge at its present size, even if they already have.
pub fn is_judge(db: State, viewer: Seat, number: Int, icon: Icon, player_id: Str) -> Bool {
  if viewer.game.has_fresh_eyes {
    panel_side(db, viewer, number, player_id) == icon.picture.side
  } else {
    icon.artist_id != player_id and not has_peeked(db, viewer, number, player_id)
  }
}

// ## Guesses

// Says why the viewer may not guess at this icon now, or none if they may. The page offers a guess
// by this too.
pub fn guess_refusal(db: State, viewer: Seat, number: Int, icon: Icon) -> Text? {
  // The rules would all hold if every guess were refused, so this claims that a fair one isn't.
  claim if viewer.game.phase is :guessing
      and icon.status is :in_play
      and icon.artist_id != viewer.user_id
      and db.peeks.row((viewer.code, number, viewer.user_id)) is none
      and (not viewer.game.has_fresh_eyes
        or db.panels.row((viewer.code, number, viewer.user_id)) == icon.picture.side)
      and db.guesses.row((viewer.code, number, Int(icon.picture.side), viewer.user_id)) is none {
    result is none
  }

  if icon.artist_id == viewer.user_id { return "You can't judge your own icon." }
  if has_peeked(db, viewer, number, viewer.user_id) {
    return "You've seen this icon's word, so you can't judge it."
  }

  if viewer.game.phase is not :guessing { return "The guessing isn't open." }
  if icon.status is not :in_play { return "That icon is no longer in play." }
  if not is_judge(db, viewer, number, icon, viewer.user_id) {
    if panel_side(db, viewer, number, viewer.user_id) is none {
      return "You aren't on this icon's panel."
    }

    return "You were on this icon's panel at a larger size, so it needs fresh eyes now."
  }

  // An icon that has been kept waiting keeps its guesses as they were.
  if own_guess(db, viewer, number, icon.picture.side) is some(guess)
      and guess.round != viewer.game.round {
    return "Your guess from an earlier round stands."
  }

  none
}

pub fn own_guess(db: State, viewer: Seat, number: Int, side: Int) -> Guess? {
  stored = try db.guesses.get((viewer.code, number, side, viewer.user_id))
  copy stored.read(private_rows.read_as(viewer.user_id)) else panic("a guess's key names its owner")
}

// Every player may know who has guessed, though not what.
pub fn has_guessed(db: State, viewer: Seat, number: Int, side: Int, player_id: Str) -> Bool {
  db.guesses.has((viewer.code, number, side, player_id))
}

pub fn guess_count(db: State, viewer: Seat, number: Int, side: Int) -> Int {
  db.guesses.count_under((viewer.code, number, side))
}

// An icon at one size, and each guesser's id with the label that they picked.
pub data Judging { picture: Picture, picks: List<(Text, Word)> }

// The guesses at the sizes that are over. Only the artist gets them before the word is revealed.
// They're for adding up, so don't send them to the page as they are.
pub fn settled_picks(db: State, viewer: Seat, number: Int) -> List<Judging> {
  claim if db.icons.row((viewer.code, number)) is some(judged) {
    result.map(it => it.picture)
      == (judged.larger + [judged.picture]).filter(it => may_see_picks(viewer, judged, it.side))
  } else {
    result.is_empty()
  }

  // The picks hint at the word, so they go only to someone who is shown it anyway.
  claim if not result.is_empty() and db.answers.row((viewer.code, number)) is not none {
    answer(db, viewer, number) is not none
  }

  icon = db.icons.get((viewer.code, number)) else return []
  judgings(db.guesses, (viewer.code, number), settled_pictures(viewer, icon))
}

// Nobody gets the picks at a size that can still be guessed at. Until the game ends, a judge gets
// them only for an icon that's out, and whose word can't be a label on another.
spec fn may_see_picks(viewer: Seat, icon: Icon, side: Int) -> Bool {
  if viewer.game.phase is :finished {
    true
  } else if icon.artist_id == viewer.user_id {
    icon.status is not :in_play or side > icon.picture.side
  } else {
    icon.status is not :in_play and not viewer.game.shares_labels
  }
}

fn settled_pictures(viewer: Seat, icon: Icon) -> List<Picture> {
  icon.pictures().filter(picture => {
    is_settled = picture.side > icon.picture.side or icon.status is not :in_play
    is_revealed(viewer.game, icon) or (is_settled and icon.artist_id == viewer.user_id)
  })
}

fn judgings(guesses: Guesses, key: IconKey, pictures: [Picture]) -> List<Judging> {
  pictures.map(picture => Judging { picture, picks: picks(guesses, key, picture.side) })
}

// How many of the guesses at one size of an icon were right. Showing that would tell a guesser if
// theirs was, so this takes a Tx, which no query has.
pub fn right_count(db: State, _tx: Tx, key: IconKey, side: Int) -> Int {
  claim result == rules.right_guesses(db.answers, db.guesses, key, side)

  stored = db.answers.get(key) else return 0
  word = stored.read(private_rows.read_as(stored.owner))
  picks(db.guesses, key, side).count(((_, label)) => label == word)
}

// Each guesser's id, with the label that they picked.
fn picks(guesses: Guesses, key: IconKey, side: Int) -> List<(Text, Word)> {
  guesses.all().under((key.0, key.1, side)).values().filter_map(stored => {
    guess = try stored.read(private_rows.read_as(stored.owner))
    some((copy stored.owner, copy guess.label))
  })
}
