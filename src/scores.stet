// The players' scores. There are none until the end, since a score would tell a player which of
// their guesses were right.
import fields
import ../share/points { points_per_right_guess, points_per_size_passed }
import ../share/words { Word }
import ./access { Judging, Seat }
import ./account
import ./state { State }

// Players who have the same points have the same place.
pub data Score {
  key id: Text,
  place: Int = 1,
  name: Text,
  sizes_passed: Int,
  right_guesses: Int,
  points: Int,
}

pub Score is fields.Fields

// Gives the highest first.
pub fn final_scores(db: State, seat: Seat) -> List<Score> {
  if seat.game.phase is not :finished { return [] }
  icons = access.icons(db, seat)
  right = right_guesses_by_player(icons.map(((number, _)) => revealed(db, seat, number)))
  scores = access.players(db, seat).map(((id, _)) => {
    own = icons.filter(((_, icon)) => icon.artist_id == id)
    (sizes_passed, right_guesses) =
      (own.sum(((_, icon)) => icon.sizes_passed()), right.get(id) else 0)
    points = sizes_passed * points_per_size_passed + right_guesses * points_per_right_guess
    Score { id, name: account.name_of(db, id), sizes_passed, right_guesses, points }
  })

  scores
    .map(score => Score { ..score, place: 1 + scores.count(other => other.points > score.points) })
    .sorted_by(score => score.place)
}

data Revealed { word: Word, judgings: List<Judging> }

fn revealed(db: State, seat: Seat, number: Int) -> Revealed {
  word = access.answer(db, seat, number) else panic("every word is revealed at the end")
  Revealed { word, judgings: access.settled_picks(db, seat, number) }
}

fn right_guesses_by_player(icons: [Revealed]) -> Map<Text, Int> {
  var counts = Map<Text, Int>()
  for icon in icons {
    for judging in icon.judgings {
      for (id, label) in judging.picks {
        if label == icon.word { counts.get_or_insert(id, 0) += 1 }
      }
    }
  }

  counts
}
