// A board could give a word away without showing it, as by a count or by the order of a list. So
// these tests change the word and nothing else, and compare the whole of what a player is sent.
import server/backend
import server/private_rows { Private }
import ../share/picture { Picture }
import ../share/words { Word }
import ./game { Game, Player }
import ./icon { Guess }

// Ann's icon has shrunk once, and Hal and Bo have guessed at both of its sizes. Cy has peeked.
fn world(word: Word, phase: Phase) -> State {
  var db = State {}
  words: List<Word> = ["key", "kite", "owl", "sun"]
  (code, now) = ("G", Moment.epoch())
  game = Game {
    host_id: "hal",
    title: "Friday",
    created: now,
    words,
    first_side: 12,
    guesses_needed: 2,
    phase,
    round: 2,
  }

  db.games.insert(code, game)
  for id in ["hal", "ann", "bo", "cy"] {
    db.players.insert((code, id), Player { joined: now, is_designer: id == "ann" })
  }

  icon = Icon { artist_id: "ann", labels: words, picture: Picture.blank(12) }
  db.icons.insert((code, 1), icon.advanced(game))
  db.answers.insert((code, 1), Private("ann", word))
  db.peeks.insert((code, 1, "cy"), now)
  for round, side in [12, 10] {
    db.guesses.insert((code, 1, side, "hal"), Private("hal", Guess {
      label: "owl",
      round: round + 1,
    }))

    db.guesses.insert((code, 1, side, "bo"), Private("bo", Guess {
      label: "key",
      round: round + 1,
    }))
  }

  db
}

fn can_tell_the_word(user_id: Str, phase: Phase) -> Bool {
  user = backend.fake_user(user_id)
  as_owl = board(user, world("owl", phase), "G")
  ["key", "sun"].any(word => board(user, world(word, phase), "G") != as_owl)
}

test "nothing that a judge is sent depends on the word, even if they're the host" {
  expect not can_tell_the_word(each("hal", "bo"), each(:drawing, :guessing, :retouching))
}

test "the artist and a peeker can tell the word, and so can every player at the end" {
  expect can_tell_the_word("ann", :guessing) and can_tell_the_word("cy", :guessing)
  expect can_tell_the_word("bo", :finished) and not can_tell_the_word("mal", :finished)
}
