// Proves that an icon's word makes no difference to what its judges are sent, not even to a count,
// an order or a refusal. Each proof makes a call, changes the secret, and makes the call again.
// The last part proves what covered icons keep back. Nothing runs this code.
import calls { Edit, Seen }
import error
import server/backend { Now, Tx, User }
import server/private_rows { Private }
import ../share/picture { Picture }
import ../share/revision { Origin }
import ../share/words { Word }
import ./another_word
import ./drawing
import ./game { Phase }
import ./games { Board }
import ./guessing
import ./hosting { Setup }
import ./icon { Icon }
import ./lobby
import ./rounds
import ./state { IconKey, State }

type Outcome<T, E> = replied(T) | refused(E)

fn outcome<T, E>(call: fn() -> T fails E) -> Outcome<T, E> {
  :replied(call() catch refusal { return :refused(refusal) })
}

// This doesn't ask access.stet, or a mistake there would change the rule along with the code.
fn is_word_hidden(db: State, user_id: Str, key: IconKey) -> Bool {
  (code, number) = key
  if not db.answers.has(key) { return false }
  if not db.players.has((code, user_id)) { return true }
  (some(game), some(icon)) = (db.games.get(code), db.icons.get(key)) else return true
  is_judge = icon.artist_id != user_id and not db.peeks.has((code, number, user_id))
  is_judge and game.phase is not :finished and (icon.status is :in_play or game.shares_labels)
}

pub fn board_hides_word(
  edit db: State,
  user: User,
  code: Text,
  key: IconKey,
  other: Private<Word>,
) -> ProofOnly<Bool> fails nothing {
  claim result

  if not is_word_hidden(db, user.id, key) { return proof_only(true) }
  before = outcome(() => games.board(user, db, code))
  db.answers.put(key, other)
  after = outcome(() => games.board(user, db, code))
  proof_only(identical(before, after))
}

// These are the other queries about games. Add any new one here.
pub fn summaries_hide_word(
  edit db: State,
  user: User,
  code: Text,
  key: IconKey,
  other: Private<Word>,
) -> ProofOnly<Bool> fails nothing {
  claim result

  before = (outcome(() => games.mine(user, db)), outcome(() => lobby.invitation(user, db, code)))
  db.answers.put(key, other)
  after = (outcome(() => games.mine(user, db)), outcome(() => lobby.invitation(user, db, code)))
  proof_only(identical(before, after))
}

// A game's mutations, in groups, since one proof of them all is too long a search. Add a case
// for each new one. Dealing and ending a round depend on the words, and the prover can't compare
// two runs of the loop that opens the guessing.
pub type LobbyMove = join | set_closed(Bool) | set_designer(Bool) | remove(player_id: Text)
pub type HostMove = change_setup(Edit<Setup>) | finish(round: Int) | delete(Seen<Phase>)

pub type PlayMove =
  | draw(round: Int, picture: Picture, is_ready: Bool, word: Text?, origin: Origin?)
  | guess(round: Int, number: Int, label: Word)
  | peek(now: Now, number: Int)

type Move = lobby(LobbyMove) | host(HostMove) | play(PlayMove) | another_word(secret: List<u8>)

type Reply = accepted | refused(calls.CallError) | failed(error.Error)

fn make(move: Move, user: User, edit db: State, edit tx: Tx, code: Text) -> Reply {
  {
    match move {
      :lobby(:join) => lobby.join(user, edit db, edit tx, code)
      :lobby(:set_closed(is_closed)) => lobby.set_closed(user, edit db, code, is_closed)
      :lobby(:set_designer(is_designer)) => lobby.set_designer(user, edit db, code, is_designer)
      :lobby(:remove(player_id)) => lobby.remove(user, edit db, code, player_id)
      :host(:change_setup(setup)) => _ = hosting.change(user, edit db, code, setup)
      :host(:finish(round)) => rounds.finish(user, edit db, code, round)
      :host(:delete(phase)) => hosting.delete(user, edit db, code, phase)
      :play(:draw(round, picture, is_ready, word, origin)) =>
        drawing.save(user, edit db, code, round, picture, is_ready, word, origin)
      :play(:guess(round, number, label)) =>
        guessing.guess(user, edit db, code, round, number, label)
      :play(:peek(now, number)) => guessing.peek(user, now, edit db, code, number)
      :another_word(secret) => another_word.give(user, edit db, tx, code, secret)
    }
  } catch failure {
    return match failure {
      calls.CallError(refusal) => :refused(refusal)
      error.Error(fault) => :failed(fault)
    }
  }

  :accepted
}

// It also compares what the move saves, where the word could be left for a later query to show.
fn move_hides_word(
  edit db: State,
  edit tx: Tx,
  user: User,
  code: Text,
  move: Move,
  key: IconKey,
  other: Private<Word>,
) -> ProofOnly<Bool> fails nothing {
  if not is_word_hidden(db, user.id, key) { return proof_only(true) }
  var first = copy db

  // allow(lost-edit): this run is only for comparing with the next.
  before = make(move, user, edit first, edit tx, code)
  db.answers.put(key, other)
  after = make(move, user, edit db, edit tx, code)
  spec has_same_words = every rest: IconKey {
    rest == key or identical(db.answers.row(rest), first.answers.row(rest))
  }

  proof_only(
    identical(before, after)
      and has_same_words
      and identical(db, State { ..first, answers: db.answers })
  )
}

pub fn lobby_move_hides_word(
  edit db: State,
  edit tx: Tx,
  user: User,
  code: Text,
  move: LobbyMove,
  key: IconKey,
  other: Private<Word>,
) -> ProofOnly<Bool> fails nothing {
  claim result

  move_hides_word(edit db, edit tx, user, code, :lobby(move), key, other)
}

pub fn host_move_hides_word(
  edit db: State,
  edit tx: Tx,
  user: User,
  code: Text,
  move: HostMove,
  key: IconKey,
  other: Private<Word>,
) -> ProofOnly<Bool> fails nothing {
  claim result

  move_hides_word(edit db, edit tx, user, code, :host(move), key, other)
}

pub fn play_move_hides_word(
  edit db: State,
  edit tx: Tx,
  user: User,
  code: Text,
  move: PlayMove,
  key: IconKey,
  other: Private<Word>,
) -> ProofOnly<Bool> fails nothing {
  claim result

  move_hides_word(edit db, edit tx, user, code, :play(move), key, other)
}

// Where icons share labels, another word has to depend on the others' words, so as to be none of
// them. `rules.new_words_are_undealt` says that it isn't.
pub fn another_word_hides_word(
  edit db: State,
  edit tx: Tx,
  user: User,
  code: Text,
  secret: List<u8>,
  key: IconKey,
  other: Private<Word>,
) -> ProofOnly<Bool> fails nothing {
  claim result

  if db.games.get(code)?.shares_labels == true { return proof_only(true) }
  move_hides_word(edit db, edit tx, user, code, :another_word(secret), key, other)
}

// ## Covered icons

// Like `is_word_hidden`, this doesn't ask access.stet.
fn is_covered(db: State, user_id: Str, key: IconKey) -> Bool {
  (some(game), some(icon)) = (db.games.get(key.0), db.icons.get(key)) else return false
  is_fresh = icon.artist_id != user_id and not db.panels.has((key.0, key.1, user_id))
  game.has_fresh_eyes and is_fresh and icon.status is :in_play and game.phase is not :finished
}

// The prover can't compare two walks of a table that has changed, so this names each part of a
// board that has a picture or labels. Add any new one here.
pub fn board_covers_icons(db: State, user: User, code: Text) -> Board? {
  claim if succeeds and result is some(board) {
    every card in board.cards {
      not is_covered(db, user.id, (code, card.number))
        and db.icons.row((code, card.number)) is some(icon)
        and card.picture == icon.picture
        and card.labels == icon.labels
    }
  }

  claim if succeeds and result is some(board) {
    every story in board.stories {
      if is_covered(db, user.id, (code, story.number)) {
        story.picture is none and story.stages.is_empty()
      } else {
        db.icons.row((code, story.number)) is some(icon)
          and story.picture is some(picture)
          and (picture == icon.picture or picture == icon.allowance?.original)
      }
    }
  }

  claim if succeeds and result?.easel is some(easel) {
    any number: Int {
      db.icons.row((code, number)) is some(icon)
        and icon.artist_id == user.id
        and easel.picture == icon.picture
        and easel.allowance == icon.allowance
    }
  }

  games.board(user, db, code)
}

// A guess at a covered icon is refused in the same words, whether or not it's one of the labels.
pub fn play_move_covers_icon(
  edit db: State,
  edit tx: Tx,
  user: User,
  code: Text,
  move: PlayMove,
  key: IconKey,
  other: Icon,
) -> ProofOnly<Bool> fails nothing {
  claim result

  icon = db.icons.get(key) else return proof_only(true)
  is_same_size = other.picture.side == icon.picture.side
  if move is :draw(..) or not is_covered(db, user.id, key) or not is_same_size {
    return proof_only(true)
  }

  var first = copy db

  // allow(lost-edit): this run is only for comparing with the next.
  before = make(:play(move), user, edit first, edit tx, code)
  Icon { labels, picture, larger, allowance, .. } = other
  db.icons.put(key, Icon { ..icon, labels, picture, larger, allowance })
  after = make(:play(move), user, edit db, edit tx, code)
  proof_only(identical(before, after) and identical(db, State { ..first, icons: db.icons }))
}
