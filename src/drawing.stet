// An artist's work on their own icon.
import calls
import server/backend { User }
import ../share/picture { Allowance, Picture }
import ./access { Seat }
import ./icon { Icon }
import ./state { State }

// What an artist has in front of them while they draw or retouch.
pub data Easel { word: Text, picture: Picture, allowance: Allowance?, is_ready: Bool }

// Gives none unless the player has an icon that they may change now.
pub fn easel(db: State, seat: Seat) -> Easel? {
  (number, icon) = try access.own_icon(db, seat)
  if not icon.is_open(seat.game) { return none }
  Easel {
    word: try access.answer(db, seat, number),
    picture: icon.picture,
    allowance: icon.allowance,
    is_ready: icon.is_ready,
  }
}

// The page calls this as the artist works, so that a reload loses nothing. `is_ready` tells the
// host that they're done.
export mutation save(
  user: User,
  edit db: State,
  code: Text,
  round: Int,
  picture: Picture,
  is_ready: Bool,
) {
  seat = access.seat(db, user, code)
  (number, icon) =
    access.own_icon(db, seat) else fail calls.forbidden("You weren't dealt a word in this game.")
  if round != seat.game.round or not icon.is_open(seat.game) {
    fail calls.invalid("The game has moved on, so that change to your icon wasn't saved.")
  }

  check_fits(picture, icon)
  if is_ready and picture.is_blank() and seat.game.phase is :drawing {
    fail calls.invalid("Draw something first.")
  }

  db.icons.put((code, number), Icon { ..icon, picture, is_ready })
}

fn check_fits(picture: Picture, icon: Icon) {
  if picture.side != icon.picture.side {
    fail calls.invalid("Your icon has to be {icon.picture.side} squares wide.")
  }

  if icon.allowance is some(allowance) and not allowance.permits(picture) {
    squares = allowance.changes.with_noun("square", "squares")
    fail calls.invalid("You can change only {squares} in this round.")
  }
}
