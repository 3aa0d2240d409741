// Guessing what the others' icons mean.
import calls
import server/backend { Now, User }
import server/private_rows { Private }
import ../share/picture { Picture, Side }
import ../share/words { Word }
import ./access { Seat }
import ./icon { Guess, Icon }
import ./state { GuessKey, IconKey, State }

// With fresh eyes, when an icon is or was a player's to judge.
pub type Turn =
  | this_round     // This stays so once they've guessed or peeked.
  | earlier_round  // The icon is waiting, and their guess stands.
  | larger_size(Side)

// An icon as one player sees it while the guessing is open.
pub data Card {
  key number: Int,
  picture: Picture,
  labels: List<Word>,
  guess_count: Int,
  is_mine: Bool,
  answer: Word?,
  my_guess: Word?,
  may_guess: Bool,
  may_peek: Bool,
  turn: Turn? = none,
}

// With fresh eyes, all that's shown of an icon to someone who has yet to be on a panel of it.
pub data CoveredCard { key number: Int, side: Side, guess_count: Int }

pub fn cards(db: State, seat: Seat) -> List<Card> {
  up_for_guessing(db, seat, is_covered: false).map(((number, icon)) => card(db, seat, number, icon))
}

pub fn covered_cards(db: State, seat: Seat) -> List<CoveredCard> {
  up_for_guessing(db, seat, is_covered: true).map(((number, icon)) => {
    side = icon.picture.side
    CoveredCard { number, side, guess_count: access.guess_count(db, seat, number, side) }
  })
}

fn up_for_guessing(db: State, seat: Seat, is_covered: Bool) -> List<(Int, Icon)> {
  if seat.game.phase is not :guessing { return [] }
  access.icons(db, seat).filter(
    ((number, icon)) => icon.status is :in_play
      and access.may_see(db, seat, number, icon) != is_covered
  )
}

fn card(db: State, seat: Seat, number: Int, icon: Icon) -> Card {
  Card {
    number,
    picture: icon.picture,
    labels: icon.labels,
    guess_count: access.guess_count(db, seat, number, icon.picture.side),
    is_mine: icon.artist_id == seat.user_id,
    answer: access.answer(db, seat, number),
    my_guess: access.own_guess(db, seat, number, icon.picture.side)?.label,
    may_guess: access.guess_refusal(db, seat, number, icon) is none,
    may_peek: access.peek_refusal(db, seat, number, icon) is none,
    turn: turn(db, seat, number, icon),
  }
}

fn turn(db: State, seat: Seat, number: Int, icon: Icon) -> Turn? {
  side = try access.panel_side(db, seat, number, seat.user_id)
  if side != icon.picture.side { return :larger_size(side) }
  if access.own_guess(db, seat, number, side) is some(made) and made.round != seat.game.round {
    return :earlier_round
  }

  :this_round
}

// A player can change their mind until the round ends. The reply never says if they were right,
// since the icon is still in play.
export mutation guess(
  user: User,
  edit db: State,
  code: Text,
  round: Int,
  number: Int,
  label: Word,
) {
  // The rules would all hold if every guess were refused, so this claims that a fair one is kept.
  claim if judgeable(old db, user.id, (code, number)) is some(judged)
      and old db.games.row(code)?.round == round
      and (old db.games.row(code)?.has_fresh_eyes == false
        or old db.panels.row((code, number, user.id)) == judged.picture.side)
      and judged.labels.has(label) {
    slot = (code, number, Int(judged.picture.side), user.id)
    if old db.guesses.row(slot) is none or saved_guess(old db, slot)?.round == round {
      succeeds and saved_guess(db, slot)?.label == label
    }
  }

  seat = access.seat(db, user, code)
  icon = access.icon(db, seat, number)
  if round != seat.game.round {
    fail calls.invalid("That round ended before your guess came.")
  }

  // This comes first, or someone could try words until they'd found a covered icon's labels.
  if access.guess_refusal(db, seat, number, icon) is some(reason) { fail calls.forbidden(reason) }
  if not icon.labels.has(label) { fail calls.invalid("That isn't one of this icon's labels.") }

  key = (code, number, Int(icon.picture.side), user.id)
  db.guesses.put(key, Private(user.id, Guess { label, round }))
}

// Shows the player an icon's word, and so ends their judging of it. A guess that they've already
// made still counts.
export mutation peek(user: User, now: Now, edit db: State, code: Text, number: Int) {
  claim if judgeable(old db, user.id, (code, number)) is not none
      and old db.games.row(code) is some(game)
      and not game.shares_labels {
    other_judges =
      old db.players.count_in(:under(code)) - 2 - old db.peeks.count_in(:under((code, number)))
    is_harmless = if game.has_fresh_eyes {
      old db.panels.row((code, number, user.id)) is some(side)
        and old db.guesses.row((code, number, Int(side), user.id)) is not none
    } else {
      other_judges >= game.guesses_needed
    }

    if is_harmless {
      succeeds and db.peeks.row((code, number, user.id)) is not none
    }
  }

  seat = access.seat(db, user, code)
  icon = access.icon(db, seat, number)
  if access.peek_refusal(db, seat, number, icon) is some(reason) { fail calls.forbidden(reason) }
  db.peeks.put((code, number, user.id), now)
}

// The icon, if the guessing at it is open and this user hasn't been shown its word.
spec fn judgeable(db: State, user_id: Str, key: IconKey) -> Icon? {
  icon = try db.icons.row(key)
  is_open = db.games.row(key.0)?.phase == :guessing and icon.status is :in_play
  is_judge = db.players.row((key.0, user_id)) is not none
    and icon.artist_id != user_id
    and db.peeks.row((key.0, key.1, user_id)) is none
  if is_open and is_judge { icon } else { none }
}

spec fn saved_guess(db: State, key: GuessKey) -> Guess? {
  stored = try db.guesses.row(key)
  stored.read(private_rows.read_as(key.3))
}
