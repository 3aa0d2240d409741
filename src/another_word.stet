// Once in a game, while the icons are first being drawn, a designer may give up their word for
// another.
import calls
import server/backend { After, Tx, User }
import server/private_rows { Private }
import ../share/picture { Picture }
import ../share/words { Word }
import ./access { Seat }
import ./hands
import ./icon { Icon }
import ./rules { word_in }
import ./state { IconKey, State }

export mutation ask(_user: User, code: Text) -> After<Request, ()> {
  After(Request { code, secret: Random.bytes(32) })
}

data Request { code: Text, secret: List<u8> }

Request is backend.Change {
  fn save(self, user: User, edit db: State, edit tx: Tx) { give(user, edit db, tx, @code, @secret) }
}

// `secret` has to be random, and long enough that it can't be guessed.
pub fn give(user: User, edit db: State, tx: Tx, code: Text, secret: [u8]) {
  // The rules would all hold if every request were refused, so this claims that a fair one isn't.
  claim every number: Int {
    if is_fair_request(old db, user.id, (code, number)) {
      succeeds and db.old_words.row((code, number)) is not none
    }
  }

  claim if fails { identical(db, old db) }

  // Nobody else's word, drawing or readiness changes.
  claim every key: IconKey {
    if old db.icons.row(key) is some(other) and other.artist_id != user.id {
      identical(db.answers.row(key), old db.answers.row(key))
        and db.icons.row(key) is some(kept)
        and identical(kept, Icon { ..other, labels: kept.labels })
    }
  }

  seat = access.seat(db, user, code)
  (number, icon) =
    access.own_icon(db, seat) else fail calls.forbidden("You weren't dealt a word in this game.")
  if access.another_word_refusal(db, seat, number, icon) is some(reason) {
    fail calls.forbidden(reason)
  }

  old_word = access.answer(db, seat, number) else panic("its artist knows it")

  // An icon's own labels are as random as any words, since nobody has seen them yet. Keeping to
  // them means that the new word says nothing of anyone else's.
  choices = if seat.game.shares_labels {
    access.undealt_words(db, tx, seat)
  } else {
    own_labels(db, seat, number, icon).filter(label => label != old_word)
  }

  word = copy hands.shuffled(choices, secret, "another word").first()
    else fail calls.invalid("There's no other word left to give you, so you keep this one.")
  start_over(edit db, (code, number), icon, old_word, word, seat.game.shares_labels)
}

spec fn is_fair_request(db: State, user_id: Str, key: IconKey) -> Bool {
  (some(game), some(icon)) = (db.games.row(key.0), db.icons.row(key)) else return false
  is_their_one_icon = every number: Int {
    (db.icons.row((key.0, number))?.artist_id == user_id) == (number == key.1)
  }

  is_in_time = game.phase is :drawing
    and icon.status is :in_play
    and icon.sized_in_round == game.round
    and icon.allowance is none
  has_one_to_give = if game.shares_labels {
    any word in game.words { rules.is_undealt(db, key.0, word) }
  } else {
    any label in icon.labels {
      word_in(db.answers, key) != label and is_on_no_other(db, key, label)
    }
  }

  db.players.row((key.0, user_id)) is not none
    and is_their_one_icon
    and is_in_time
    and db.old_words.row(key) is none
    and has_one_to_give
}

// This drops no label in a real game, since it's only called where icons don't share them. But the
// proof of `rules.words_fit_labels` starts from any rows at all, and not just from a fair deal, so
// it has to see that the new word is on no other icon.
fn own_labels(db: State, seat: Seat, number: Int, icon: Icon) -> List<Word> {
  claim every label: Word {
    result.has(label) == (icon.labels.has(label) and is_on_no_other(db, (seat.code, number), label))
  }

  keys = db.icons.keys_in(:under(seat.code))
  icon.labels.filter(label => {
    keys.all(key => key.1 == number or db.icons.get(key)?.labels.has(label) != true)
  })
}

spec fn is_on_no_other(db: State, key: IconKey, label: Word) -> Bool {
  every other: IconKey {
    other.0 != key.0 or other == key or db.icons.row(other)?.labels.has(label) != true
  }
}

fn start_over(
  edit db: State,
  key: IconKey,
  icon: Icon,
  old_word: Word,
  word: Word,
  shares_labels: Bool,
) {
  proved require identical(db.icons.row(key), some(icon))
  proved require word_in(db.answers, key) == old_word and word != old_word
  proved require db.games.row(key.0)?.shares_labels == shares_labels
  proved require if shares_labels {
    rules.is_undealt(db, key.0, word)
  } else {
    icon.labels.has(word) and is_on_no_other(db, key, word)
  }

  claim if rules.words_are_sound(old db) {
    rules.words_are_sound(db) and rules.is_undealt(old db, key.0, word)
  }

  claim word_in(db.answers, key) == word and word_in(db.old_words, key) == old_word
  claim db.icons.row(key) is some(now) and not now.picture.squares.has(true) and not now.is_ready

  db.old_words.insert(key, Private(icon.artist_id, old_word))
  db.answers.put(key, Private(icon.artist_id, word))
  db.icons.put(key, Icon { ..icon, picture: Picture.blank(icon.picture.side), is_ready: false })
  if shares_labels { trade_labels(edit db, key.0, old_word, word) }
}

// If only the one icon's labels changed, comparing them with the others' would hint at its word.
fn trade_labels(edit db: State, code: Str, old_word: Word, word: Word) {
  claim every key: IconKey {
    if key.0 == code {
      is_traded(old db, db, key, old_word, word)
    } else {
      identical(db.icons.row(key), old db.icons.row(key))
    }
  }

  keys = db.icons.keys_in(:under(code))
  for done, key in keys {
    invariant every other: IconKey {
      if keys[..done].has(other) {
        is_traded(old db, db, other, old_word, word)
      } else {
        identical(db.icons.row(other), old db.icons.row(other))
      }
    }

    prove not keys[..done].has(key) and key.0 == code
    icon = db.icons.get(key) else continue
    if icon.labels.has(old_word) or icon.labels.has(word) {
      db.icons.put(key, Icon { ..icon, labels: hands.traded(icon.labels, old_word, word) })
    }
  }
}

spec fn is_traded(before: State, after: State, key: IconKey, old_word: Word, word: Word) -> Bool {
  previous = before.icons.row(key) else return after.icons.row(key) is none
  icon = after.icons.row(key) else return false
  identical(icon, Icon { ..previous, labels: icon.labels })
    and icon.labels.size == previous.labels.size
    and (icon.labels.has(word) or not previous.labels.has(old_word))
    and every label in previous.labels {
      label == old_word or label == word or icon.labels.has(label)
    }
}
