// The host begins the game by dealing each designer a secret word.
import calls
import server/backend { After, Tx, User }
import server/private_rows { Private }
import ../share/picture { Picture, sizes_left }
import ./access { Seat }
import ./game { Game }
import ./hands { Hand }
import ./icon { Icon }
import ./lobby
import ./state { IconKey, State }

export mutation deal(_user: User, code: Text) -> After<Deal, ()> {
  After(Deal { code, secret: Random.bytes(32) })
}

data Deal { code: Text, secret: List<u8> }

Deal is backend.Change {
  fn save(self, user: User, edit db: State, edit _tx: Tx) {
    seat = access.host_seat(db, user, @code)
    lobby.check_in_lobby(seat)
    if obstacle(db, seat) is some(reason) { fail calls.invalid(reason) }

    // This is for the proof that no icon is ever short of fresh players.
    game = seat.game
    prove if game.has_fresh_eyes {
      db.players.count_in(:under(@code)) > game.guesses_needed * sizes_left(game.first_side)
    }

    artists = hands.shuffled(designer_ids(db, seat), @secret, "artists")
    dealt = hands.deal(game.words, artists.size, @secret)
    add_icons(edit db, @code, artists, dealt, Picture.blank(game.first_side))
    shares_labels = hands.must_share_labels(game.words.size, artists.size)
    db.games.put(@code, Game { ..game, phase: :drawing, shares_labels })
  }
}

fn add_icons(edit db: State, code: Text, artists: [Text], dealt: [Hand], picture: Picture) {
  claim has_dealt(old db, db, code, dealt, dealt.size, picture)

  for at, hand in dealt {
    invariant has_dealt(old db, db, code, dealt, at, picture)

    db.icons.insert((code, at + 1), Icon { artist_id: artists[at], labels: hand.labels, picture })
    db.answers.insert((code, at + 1), Private(artists[at], hand.answer))
  }
}

// The first `count` hands have become icons, and no other icon or word has changed.
spec fn has_dealt(
  before: State,
  after: State,
  code: Str,
  dealt: [Hand],
  count: Int,
  picture: Picture,
) -> Bool {
  count <= dealt.size and every key: IconKey {
    if key.0 == code and 1 <= key.1 <= count {
      holds_hand(after, key, dealt[key.1 - 1], picture)
        and before.icons.row(key) is none
        and before.answers.row(key) is none
    } else {
      identical(after.icons.row(key), before.icons.row(key))
        and identical(after.answers.row(key), before.answers.row(key))
    }
  }
}

spec fn holds_hand(db: State, key: IconKey, hand: Hand, picture: Picture) -> Bool {
  (some(icon), some(answer)) = (db.icons.row(key), db.answers.row(key)) else return false
  icon == Icon { artist_id: answer.owner, labels: hand.labels, picture }
    and answer.read(private_rows.read_as(answer.owner)) == hand.answer
}

// Says why the words can't be dealt yet, if they can't.
pub fn obstacle(db: State, seat: Seat) -> Text? {
  claim if result is none {
    db.players.count_in(:under(seat.code)) >= seat.game.players_needed()
  }

  (designers, words) = (designer_ids(db, seat).size, seat.game.words.size)
  missing = seat.game.players_needed() - db.players.count_under(seat.code)
  if missing > 0 {
    guesses = seat.game.guesses_needed.with_noun("guess", "guesses")
    from_whom = if seat.game.has_fresh_eyes { " from fresh eyes at every size" } else { "" }
    "You need {missing.with_noun("more player", "more players")}, so that an icon can get {guesses}{from_whom}."
  } else if designers == 0 {
    "At least one player has to draw."
  } else if designers > words {
    "There are {designers} designers and only {words} words. Add some more."
  } else {
    none
  }
}

// How many more words it would take to deal without sharing labels, if the list is short.
pub fn words_to_add(db: State, seat: Seat) -> Int? {
  if seat.game.phase is not :lobby { return none }
  hands.words_to_add(seat.game.words.size, designer_ids(db, seat).size)
}

fn designer_ids(db: State, seat: Seat) -> List<Text> {
  access.players(db, seat).filter(((_, player)) => player.is_designer).map(((id, _)) => id)
}
