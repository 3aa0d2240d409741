// An artist's work on their own icon.
import ../share/picture { Picture }
import ./access { Seat }
import ./state { State }

// What an artist has in front of them while they draw or retouch.
pub data Easel { word: Text, picture: Picture, is_ready: Bool }

// Gives none unless the player has an icon that they may change now.
pub fn easel(db: State, seat: Seat) -> Easel? {
  (number, icon) = try access.own_icon(db, seat)
  if not icon.is_open(seat.game) { return none }
  Easel {
    word: try access.answer(db, seat, number),
    picture: icon.picture,
    is_ready: icon.is_ready,
  }
}
