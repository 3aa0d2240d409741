// How the host moves a game on. Each call names the round that the host was looking at, so a screen
// that's out of date can't skip one.
import calls
import server/backend { Tx, User }
import ../share/picture { Picture }
import ./access { Seat }
import ./game { Game, GuessCount, Phase, RetouchLimit }
import ./icon { Icon }
import ./panels
import ./rules
import ./state { IconKey, State }

const moved_on = "The game has already moved on."

// Each icon will be judged as it's saved now. A host who is drawing too sends `own_grid`, which is
// what they expect theirs to be.
export mutation open_guessing(
  user: User,
  edit db: State,
  edit tx: Tx,
  code: Text,
  round: Int,
  own_grid: Picture? = none,
) {
  claim if succeeds and own_grid is some(shown) {
    any number: Int {
      db.icons.row((code, number)) is some(icon)
        and icon.artist_id == user.id
        and icon.picture == shown
    }
  }

  seat = access.host_seat(db, user, code)
  game = seat.game
  if game.round != round or game.phase is not :drawing | :retouching {
    fail calls.invalid(moved_on)
  }

  if own_grid is some(shown) and access.own_icon(db, seat)?.1.picture != shown {
    fail calls.invalid(
      "The guessing hasn't started, because your icon was changed on another device."
    )
  }

  if game.phase is :drawing {
    if access.icons(db, seat).all(((_, icon)) => icon.picture.is_blank()) {
      fail calls.invalid("Nobody has drawn anything yet.")
    }

    set_blanks_aside(edit db, code)
  }

  panels.appoint(edit db, edit tx, seat, round)
  db.games.put(code, Game { ..game, phase: :guessing })
}

fn set_blanks_aside(edit db: State, code: Str) {
  claim every key: IconKey {
    identical(db.icons.row(key), old db.icons.row(key))
      or (key.0 == code
        and old db.icons.row(key) is some(icon)
        and icon.status is :in_play
        and icon.picture.is_blank()
        and identical(db.icons.row(key), some(Icon { ..icon, status: :undrawn })))
  }

  for key in db.icons.keys_in(:under(code)) {
    icon = db.icons.get(key) else continue
    if icon.status is :in_play and icon.picture.is_blank() {
      db.icons.put(key, Icon { ..icon, status: :undrawn })
    }
  }
}

// `retouch_limit` is for the round that follows.
export mutation end_round(
  user: User,
  edit db: State,
  edit tx: Tx,
  code: Text,
  round: Int,
  retouch_limit: RetouchLimit,
) {
  claim succeeds
    == (old db.games.row(code) is some(game)
      and game.host_id == user.id
      and old db.players.row((code, user.id)) is not none
      and game.round == round
      and game.phase is :guessing)
  claim if succeeds {
    db.games.row(code) is some(game)
      and game.round == round + 1
      and game.retouch_limit == retouch_limit
  }

  // Whether an icon waits goes by a count that every player sees, so it tells them nothing.
  claim if succeeds and old db.games.row(code) is some(game) {
    every number: Int {
      if old db.icons.row((code, number)) is some(icon) and icon.status is :in_play {
        guesses = old db.guesses.count_in(:under((code, number, Int(icon.picture.side))))
        identical(db.icons.row((code, number)), some(icon)) == (guesses < game.guesses_needed)
      }
    }
  }

  seat = access.host_seat(db, user, code)
  if seat.game.round != round or seat.game.phase is not :guessing { fail calls.invalid(moved_on) }

  next = Game { ..seat.game, round: round + 1, retouch_limit }
  decide_icons(edit db, tx, seat, next)
  phase = first_phase(access.icons(db, seat), next.round)
  if phase is :guessing { panels.appoint(edit db, edit tx, seat, next.round) }
  db.games.put(code, Game { ..next, phase })
}

fn decide_icons(edit db: State, tx: Tx, seat: Seat, next: Game) {
  claim every key: IconKey {
    if key.0 == seat.code {
      is_decided(old db, db, key, next)
    } else {
      identical(db.icons.row(key), old db.icons.row(key))
    }
  }

  keys = db.icons.keys_in(:under(seat.code))
  for done, key in keys {
    invariant every other: IconKey {
      if keys[..done].has(other) {
        is_decided(old db, db, other, next)
      } else {
        identical(db.icons.row(other), old db.icons.row(other))
      }
    }

    prove not keys[..done].has(key) and key.0 == seat.code
    icon = db.icons.get(key) else continue
    if icon.status is not :in_play { continue }
    side = icon.picture.side
    right = access.right_count(db, tx, key, side)
    match verdict(right, access.guess_count(db, seat, key.1, side), next.guesses_needed) {
      :recognized => db.icons.put(key, icon.advanced(next))
      :mistaken => db.icons.put(key, Icon { ..icon, status: :eliminated })
      :undecided => {}
    }
  }
}

spec fn is_decided(before: State, after: State, key: IconKey, next: Game) -> Bool {
  previous = before.icons.row(key) else return after.icons.row(key) is none
  icon = after.icons.row(key) else return false
  side = Int(previous.picture.side)
  has_too_few = before.guesses.count_in(:under((key.0, key.1, side))) < next.guesses_needed
  if previous.status is not :in_play or has_too_few {
    identical(icon, previous)
  } else if rules.is_recognized(before.answers, before.guesses, key, side) {
    identical(icon, Icon { ..previous, status: :champion })
      or (icon.status is :in_play
        and icon.artist_id == previous.artist_id
        and identical(icon.labels, previous.labels)
        and icon.picture.side < side
        and icon.sized_in_round == next.round)
  } else {
    identical(icon, Icon { ..previous, status: :eliminated })
  }
}

// Ends the game early, and leaves each icon as it is.
export mutation finish(user: User, edit db: State, code: Text, round: Int) {
  game = copy access.host_seat(db, user, code).game
  if game.phase is :lobby | :drawing { fail calls.invalid("The guessing hasn't begun yet.") }
  if game.round != round { fail calls.invalid(moved_on) }
  db.games.put(code, Game { ..game, phase: :finished })
}

type Verdict = recognized | mistaken | undecided

fn verdict(right: Int, guesses: Int, needed: GuessCount) -> Verdict {
  claim (result is :recognized) == (right > guesses - right and guesses >= needed)
  claim (result is :mistaken) == (right <= guesses - right and guesses >= needed)

  if guesses < needed { :undecided } else if 2 * right > guesses { :recognized } else { :mistaken }
}

// A round begins with retouching if any icon has just shrunk.
fn first_phase(icons: [(Int, Icon)], round: Int) -> Phase {
  if not icons.any(((_, icon)) => icon.status is :in_play) { return :finished }
  if icons.any(((_, icon)) => icon.sized_in_round == round) { :retouching } else { :guessing }
}
