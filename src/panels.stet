// With fresh eyes, an icon is judged at each size by a panel of players who haven't seen it before.
import server/backend { Tx }
import ../share/picture { Side, sizes_left }
import ./access { Seat }
import ./game { Game }
import ./icon { Icon }
import ./state { IconKey, PanelKey, Panels, State }
import ./workload { Vacancy }

// Gives each icon in play its panel, or its stand-ins, as the guessing opens in this round.
pub fn appoint(edit db: State, edit tx: Tx, seat: Seat, round: Int) {
  claim every key: PanelKey {
    identical(db.panels.row(key), old db.panels.row(key))
      or (key.0 == seat.code
        and seat.game.has_fresh_eyes
        and may_join(old db, key, db.panels.row(key)))
  }

  claim every key: IconKey {
    gained = db.panels.count_in(:under(key)) - old db.panels.count_in(:under(key))
    gained == if key.0 == seat.code { judges_due(old db, seat.game, key, round) } else { 0 }
  }

  if not seat.game.has_fresh_eyes { return }
  keys = db.icons.keys_in(:under(seat.code))
  vacancies = keys.map(key => vacancy(db, seat, key.1, round))
  owed = keys.flat_map(key => yet_to_guess(db, seat, key.1))

  // An id can't be guessed, so it serves to draw the lots.
  chosen = workload.fill(vacancies, owed, tx.new_id())
  for done, key in keys {
    invariant every other: PanelKey {
      identical(db.panels.row(other), old db.panels.row(other))
        or (other.0 == seat.code and may_join(old db, other, db.panels.row(other)))
    }

    invariant every other: IconKey {
      gained = db.panels.count_in(:under(other)) - old db.panels.count_in(:under(other))
      gained
        == if keys[..done].has(other) { judges_due(old db, seat.game, other, round) } else { 0 }
    }

    prove not keys[..done].has(key) and key.0 == seat.code
    prove chosen[done].size == judges_due(old db, seat.game, key, round)
    side = (db.icons.get(key) else panic("its key was listed")).picture.side
    prove every id in chosen[done] { may_join(old db, (key.0, key.1, id), side) }
    enlist(edit db.panels, key, side, chosen[done])
  }
}

// Whether a player is fresh to an icon that's in play at this size.
spec fn may_join(db: State, key: PanelKey, side: Side?) -> Bool {
  icon = db.icons.row((key.0, key.1)) else return false
  is_fresh = db.players.row((key.0, key.2)) is not none
    and icon.artist_id != key.2
    and db.panels.row(key) is none
  is_fresh and icon.status is :in_play and side == icon.picture.side
}

// How many join an icon's panel as the guessing opens in this round.
spec fn judges_due(db: State, game: Game, key: IconKey, round: Int) -> Int {
  icon = db.icons.row(key) else return 0
  if not game.has_fresh_eyes or icon.status is not :in_play { return 0 }
  fresh = db.players.count_in(:under(key.0)) - 1 - db.panels.count_in(:under(key))
  sizes = sizes_left(icon.picture.side)
  if icon.sized_in_round == round { return fresh / sizes }
  lacking =
    game.guesses_needed - db.guesses.count_in(:under((key.0, key.1, Int(icon.picture.side))))
  min(lacking, fresh - game.guesses_needed * (sizes - 1))
}

fn enlist(edit panels: Panels, icon_key: IconKey, side: Side, ids: [Text]) {
  claim every key: PanelKey {
    identical(panels.row(key), old panels.row(key))
      or ((key.0, key.1) == icon_key and ids.has(key.2) and panels.row(key) == side)
  }

  claim every key: IconKey {
    panels.count_in(:under(key)) - old panels.count_in(:under(key))
      == if key == icon_key { ids.size } else { 0 }
  }

  for done, id in ids {
    invariant every key: IconKey {
      panels.count_in(:under(key)) - old panels.count_in(:under(key))
        == if key == icon_key { done } else { 0 }
    }

    panels.insert((icon_key.0, icon_key.1, id), side)
  }
}

fn vacancy(db: State, seat: Seat, number: Int, round: Int) -> Vacancy {
  claim result.wanted == judges_due(db, seat.game, (seat.code, number), round)
    or not seat.game.has_fresh_eyes
  claim every id in result.fresh {
    may_join(db, (seat.code, number, id), db.icons.row((seat.code, number))?.picture.side)
  }

  icon = db.icons.get((seat.code, number)) else panic("its key was listed")
  if icon.status is not :in_play { return Vacancy { wanted: 0, fresh: [] } }
  fresh = player_ids(db, seat)
    .filter(id => id != icon.artist_id and access.panel_side(db, seat, number, id) is none)
  Vacancy { wanted: judges_wanted(db, seat, number, icon, round), fresh }
}

fn judges_wanted(db: State, seat: Seat, number: Int, icon: Icon, round: Int) -> Int {
  used_up = 1 + db.panels.count_under((seat.code, number))  // The artist is one of them.
  fresh = db.players.count_under(seat.code) - used_up
  (sizes, needed) = (sizes_left(icon.picture.side), seat.game.guesses_needed)
  if icon.sized_in_round == round { return fresh / sizes }

  // It's waiting, and gets a stand-in for each guess that it lacks, if its later sizes can spare
  // one.
  lacking = needed - access.guess_count(db, seat, number, icon.picture.side)
  min(lacking, fresh - needed * (sizes - 1))
}

// Those on a waiting icon's panel who still have it to judge.
fn yet_to_guess(db: State, seat: Seat, number: Int) -> List<Text> {
  icon = db.icons.get((seat.code, number)) else panic("its key was listed")
  if icon.status is not :in_play { return [] }
  side = icon.picture.side
  player_ids(db, seat).filter(id => {
    access.panel_side(db, seat, number, id) == side
      and not access.has_guessed(db, seat, number, side, id)
  })
}

fn player_ids(db: State, seat: Seat) -> List<Text> {
  db.players.keys_in(:under(seat.code)).map(((_, id)) => copy id)
}
