// How the host moves a game on. Each call names the round that the host was looking at, so a screen
// that's out of date can't skip one.
import calls
import server/backend { User }
import ./access
import ./game { Game }
import ./icon { Icon }
import ./state { State }

const moved_on = "The game has already moved on."

// Whatever is on each grid now is what will be judged.
export mutation open_guessing(user: User, edit db: State, code: Text, round: Int) {
  seat = access.host_seat(db, user, code)
  game = seat.game
  if game.round != round or game.phase is not :drawing | :retouching {
    fail calls.invalid(moved_on)
  }

  if game.phase is :drawing {
    if access.icons(db, seat).all(((_, icon)) => icon.picture.is_blank()) {
      fail calls.invalid("Nobody has drawn anything yet.")
    }

    set_blanks_aside(edit db, code)
  }

  db.games.put(code, Game { ..game, phase: :guessing })
}

fn set_blanks_aside(edit db: State, code: Str) {
  for key in db.icons.keys_in(:under(code)) {
    icon = db.icons.get(key) else continue
    if icon.status is :in_play and icon.picture.is_blank() {
      db.icons.put(key, Icon { ..icon, status: :undrawn })
    }
  }
}
