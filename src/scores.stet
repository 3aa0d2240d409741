// The players' scores. There are none until the end, since a score would tell a player which of
// their guesses were right.
import fields
import ../share/points { points_per_right_guess, points_per_size_passed }
import ./access { Seat }
import ./account
import ./state { State }

// Players who have the same points have the same place.
pub data Score {
  key id: Text,
  place: Int = 1,
  name: Text,
  sizes_passed: Int,
  right_guesses: Int,
  points: Int,
}

pub Score is fields.Fields

// Gives the highest first.
pub fn final_scores(db: State, seat: Seat) -> List<Score> {
  if seat.game.phase is not :finished { return [] }
  (icons, right) = (access.icons(db, seat), right_guesses_by_player(db, seat))
  scores = access.players(db, seat).map(((id, _)) => {
    own = icons.filter(((_, icon)) => icon.artist_id == id)
    (sizes_passed, right_guesses) =
      (own.sum(((_, icon)) => icon.sizes_passed()), right.get(id) else 0)
    points = sizes_passed * points_per_size_passed + right_guesses * points_per_right_guess
    Score { id, name: account.name_of(db, id), sizes_passed, right_guesses, points }
  })

  scores
    .map(score => Score { ..score, place: 1 + scores.count(other => other.points > score.points) })
    .sorted_by(score => score.place)
}

fn right_guesses_by_player(db: State, seat: Seat) -> Map<Text, Int> {
  var counts = Map<Text, Int>()
  for (number, icon) in access.icons(db, seat) {
    word = access.answer(db, seat, number) else panic("every word is revealed at the end")
    for picture in icon.pictures() {
      picks = access.settled_picks(db, seat, number, picture.side) else panic("so is every size")
      for (id, label) in picks {
        if label == word { counts.get_or_insert(id, 0) += 1 }
      }
    }
  }

  counts
}
