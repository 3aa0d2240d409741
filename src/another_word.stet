// Once in a game, while the icons are first being drawn, a designer may give up their word for
// another.
import calls
import server/backend { After, Tx, User }
import server/private_rows { Private }
import ../share/picture { Picture }
import ../share/words { Word }
import ./access { Seat }
import ./hands
import ./icon { Icon }
import ./state { State }

export mutation ask(_user: User, code: Text) -> After<Request, ()> {
  After(Request { code, secret: Random.bytes(32) })
}

data Request { code: Text, secret: List<u8> }

Request is backend.Change {
  fn save(self, user: User, edit db: State, edit tx: Tx) { give(user, edit db, tx, @code, @secret) }
}

// `secret` has to be random, and long enough that it can't be guessed.
pub fn give(user: User, edit db: State, tx: Tx, code: Text, secret: [u8]) {
  seat = access.seat(db, user, code)
  (number, icon) =
    access.own_icon(db, seat) else fail calls.forbidden("You weren't dealt a word in this game.")
  if access.another_word_refusal(db, seat, number, icon) is some(reason) {
    fail calls.forbidden(reason)
  }

  old_word = access.answer(db, seat, number) else panic("its artist knows it")

  // An icon's own labels are as random as any words, since nobody has seen them yet. Keeping to
  // them means that the new word says nothing of anyone else's.
  choices = if seat.game.shares_labels {
    access.undealt_words(db, tx, seat)
  } else {
    own_labels(db, seat, number, icon).filter(label => label != old_word)
  }

  word = copy hands.shuffled(choices, secret, "another word").first()
    else fail calls.invalid("There's no other word left to give you, so you keep this one.")

  key = (code, number)
  db.old_words.insert(key, Private(user.id, old_word))
  db.answers.put(key, Private(user.id, word))
  db.icons.put(key, Icon { ..icon, picture: Picture.blank(icon.picture.side), is_ready: false })
  if seat.game.shares_labels { trade_labels(edit db, code, old_word, word) }
}

// The labels that are on this icon and no other.
fn own_labels(db: State, seat: Seat, number: Int, icon: Icon) -> List<Word> {
  others = db.icons.keys_in(:under(seat.code)).filter(key => key.1 != number)
  icon.labels.filter(label => others.all(key => db.icons.get(key)?.labels.has(label) != true))
}

// If only the one icon's labels changed, comparing them with the others' would hint at its word.
fn trade_labels(edit db: State, code: Str, old_word: Word, word: Word) {
  for key in db.icons.keys_in(:under(code)) {
    icon = db.icons.get(key) else continue
    if icon.labels.has(old_word) or icon.labels.has(word) {
      db.icons.put(key, Icon { ..icon, labels: hands.traded(icon.labels, old_word, word) })
    }
  }
}
