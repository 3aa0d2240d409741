// With fresh eyes, an icon is judged at each size by a panel of players who haven't seen it before.
import server/backend { Tx }
import ../share/picture { sizes_left }
import ./access { Seat }
import ./game { GuessCount }
import ./icon { Icon }
import ./state { State }
import ./workload { Vacancy }

// Gives each icon in play its panel, or its stand-ins, as the guessing opens in this round.
pub fn appoint(edit db: State, edit tx: Tx, seat: Seat, round: Int) {
  if not seat.game.has_fresh_eyes { return }
  icons = access.icons(db, seat).filter(((_, icon)) => icon.status is :in_play)
  vacancies = icons.map(((number, icon)) => vacancy(db, seat, number, icon, round))
  owed = icons.flat_map(((number, icon)) => yet_to_guess(db, seat, number, icon))

  // An id can't be guessed, so it serves to draw the lots.
  chosen = workload.fill(vacancies, owed, tx.new_id())
  for at, (number, icon) in icons {
    for id in chosen[at] { db.panels.insert((seat.code, number, id), icon.picture.side) }
  }
}

fn vacancy(db: State, seat: Seat, number: Int, icon: Icon, round: Int) -> Vacancy {
  fresh = player_ids(db, seat)
    .filter(id => id != icon.artist_id and access.panel_side(db, seat, number, id) is none)
  (sizes, needed) = (sizes_left(icon.picture.side), seat.game.guesses_needed)
  seats = if icon.sized_in_round == round {
    fresh.size / sizes
  } else {
    stand_ins(fresh.size, sizes, needed, access.guess_count(db, seat, number, icon.picture.side))
  }

  Vacancy { seats, fresh }
}

// One for each guess that a waiting icon lacks, as far as its later sizes can spare them.
fn stand_ins(fresh: Int, sizes: Int, needed: GuessCount, guesses: Int) -> Int {
  min(needed - guesses, fresh - needed * (sizes - 1))
}

// Those on a waiting icon's panel who still have it to judge.
fn yet_to_guess(db: State, seat: Seat, number: Int, icon: Icon) -> List<Text> {
  side = icon.picture.side
  player_ids(db, seat).filter(id => {
    access.panel_side(db, seat, number, id) == side
      and not access.has_guessed(db, seat, number, side, id)
  })
}

fn player_ids(db: State, seat: Seat) -> List<Text> { access.players(db, seat).map(((id, _)) => id) }
