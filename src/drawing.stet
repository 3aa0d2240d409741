// An artist's work on their own icon.
import calls
import server/backend { User }
import server/private_rows
import ../share/picture { Allowance, Picture }
import ../share/revision { Origin, overtaken_code, Revision }
import ./access { Seat }
import ./icon { Icon }
import ./state { IconKey, State }

// What an artist has in front of them while they draw or retouch.
pub data Easel {
  word: Text,
  picture: Picture,
  allowance: Allowance?,
  is_ready: Bool,
  revision: Revision,
  may_change_word: Bool,
}

// Gives none unless the player has an icon that they may change now.
pub fn easel(db: State, seat: Seat) -> Easel? {
  (number, icon) = try access.own_icon(db, seat)
  if not icon.is_open(seat.game) { return none }
  Easel {
    word: try access.answer(db, seat, number),
    picture: icon.picture,
    allowance: icon.allowance,
    is_ready: icon.is_ready,
    revision: icon.revision,
    may_change_word: access.another_word_refusal(db, seat, number, icon) is none,
  }
}

// The page calls this as the artist works, so that a reload loses nothing. `is_ready` tells the
// host that they're done. `word` is what it's a picture of. Only a page that was loaded from an
// earlier release leaves out that or `origin`.
export mutation save(
  user: User,
  edit db: State,
  code: Text,
  round: Int,
  picture: Picture,
  is_ready: Bool,
  word: Text? = none,
  origin: Origin? = none,
) {
  // The rules would all hold if every save were refused, so this claims that a fair one is kept.
  claim every number: Int {
    if is_fair_save(old db, user.id, (code, number), round, picture, is_ready, word, origin) {
      succeeds
        and db.icons.row((code, number)) is some(icon)
        and (icon.picture, icon.is_ready) == (picture, is_ready)
    }
  }

  // A device replaces only what it has heard of or saved itself, and each save can be told apart.
  claim every key: IconKey {
    if old db.icons.row(key) is some(before) and not identical(db.icons.row(key), some(before)) {
      db.icons.row(key)?.revision
          == Revision { number: before.revision.number + 1, device: origin?.device }
        and is_up_to_date(origin, before)
    }
  }

  seat = access.seat(db, user, code)
  (number, icon) =
    access.own_icon(db, seat) else fail calls.forbidden("You weren't dealt a word in this game.")
  if round != seat.game.round or not icon.is_open(seat.game) {
    fail calls.invalid("The game has moved on, so that change to your icon wasn't saved.")
  }

  if word is some(drawn) and access.answer(db, seat, number) != drawn {
    fail calls.invalid("You have another word now, so that change to your icon wasn't saved.")
  }

  if origin is some(made) and icon.revision.overtakes(made) {
    message = "Your icon was changed on another device, so that change to it wasn't saved."
    fail calls.invalid(message).with_code(overtaken_code)
  }

  check_fits(picture, icon)
  if is_ready and picture.is_blank() and seat.game.phase is :drawing {
    fail calls.invalid("Draw something first.")
  }

  revision = Revision { number: icon.revision.number + 1, device: origin?.device }
  db.icons.put((code, number), Icon { ..icon, picture, is_ready, revision })
}

spec fn is_up_to_date(origin: Origin?, icon: Icon) -> Bool {
  made = origin else return true
  icon.revision.number == made.seen or icon.revision.device == made.device
}

spec fn is_fair_save(
  db: State,
  user_id: Str,
  key: IconKey,
  round: Int,
  picture: Picture,
  is_ready: Bool,
  word: Text?,
  origin: Origin?,
) -> Bool {
  (some(game), some(icon)) = (db.games.row(key.0), db.icons.row(key)) else return false
  is_their_one_icon = every number: Int {
    (db.icons.row((key.0, number))?.artist_id == user_id) == (number == key.1)
  }

  is_in_time = game.round == round and icon.sized_in_round == round and icon.status is :in_play
  is_allowed = match (game.phase, icon.allowance) {
    (:drawing, none) => picture.squares.has(true) or not is_ready
    (:retouching, some(allowance)) => picture.changes_from(allowance.original) <= allowance.changes
    else => false
  }

  is_of_their_word = if word is some(drawn) {
    db.answers.row(key) is some(saved) and saved.read(private_rows.read_as(saved.owner)) == drawn
  }

  db.players.row((key.0, user_id)) is not none
    and is_their_one_icon
    and is_in_time
    and is_of_their_word
    and is_up_to_date(origin, icon)
    and is_allowed
    and picture.side == icon.picture.side
}

fn check_fits(picture: Picture, icon: Icon) {
  if picture.side != icon.picture.side {
    fail calls.invalid("Your icon has to be {icon.picture.side} squares wide.")
  }

  if icon.allowance is some(allowance) and not allowance.permits(picture) {
    squares = allowance.changes.with_noun("square", "squares")
    fail calls.invalid("You can change only {squares} in this round.")
  }
}
