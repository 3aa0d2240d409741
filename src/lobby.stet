// Joining a game, closing it to newcomers, and leaving one that hasn't begun.
import calls
import server/backend { Tx, User }
import ./access
import ./account
import ./game { Game, max_players, Player }
import ./state { State }

// All that someone sees of a game before they join it.
pub data Invitation { title: Text, host: Text, has_begun: Bool, is_over: Bool, is_closed: Bool }

export query invitation(_user: User, db: State, code: Text) -> Invitation {
  game = access.game_to_join(db, code)
  Invitation {
    title: game.title,
    host: account.name_of(db, game.host_id),
    has_begun: game.phase is not :lobby,
    is_over: game.phase is :finished,
    is_closed: game.is_closed,
  }
}

// Someone who comes after the words are dealt can still guess.
export mutation join(user: User, edit db: State, edit tx: Tx, code: Text) {
  // The rules would all hold if nobody could join, so this claims that an open game lets them in.
  claim if old db.games.row(code) is some(game)
      and not game.is_closed
      and game.phase is not :finished
      and old db.players.count_in(:under(code)) < 40 {
    succeeds and db.players.row((code, user.id)) is not none
  }

  game = access.game_to_join(db, code)
  if access.find_seat(db, user, code) is not none { return }
  if game.phase is :finished { fail calls.invalid("That game is over.") }
  if game.is_closed {
    fail calls.forbidden("The host has closed that game to newcomers.")
  }

  if db.players.count_under(code) >= max_players {
    fail calls.invalid("That game is full. It has {max_players} players.")
  }

  db.players.insert((code, user.id), Player { joined: tx.now, is_designer: game.phase is :lobby })
}

// Those who have already joined play on.
export mutation set_closed(user: User, edit db: State, code: Text, is_closed: Bool) {
  claim succeeds
    == (old db.games.row(code) is some(game)
      and game.host_id == user.id
      and old db.players.row((code, user.id)) is not none
      and game.phase is not :finished)
  claim if succeeds and old db.games.row(code) is some(game) {
    db.games.row(code) == Game { ..game, is_closed }
  }

  seat = access.host_seat(db, user, code)
  if seat.game.phase is :finished { fail calls.invalid("That game is over.") }
  db.games.put(code, Game { ..seat.game, is_closed })
}

export mutation set_designer(user: User, edit db: State, code: Text, is_designer: Bool) {
  check_in_lobby(access.seat(db, user, code))
  _ = db.players.update((code, user.id), player => { player.is_designer = is_designer })
}

export mutation remove(user: User, edit db: State, code: Text, player_id: Text) {
  seat = access.seat(db, user, code)
  access.check_may_remove(seat, player_id)
  check_in_lobby(seat)
  db.players.remove((code, player_id))
}

pub fn check_in_lobby(seat: access.Seat) {
  if seat.game.phase is not :lobby { fail calls.invalid("The words have already been dealt.") }
}
