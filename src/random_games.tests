// Plays random games, with fair moves and unfair ones, on both the exports and model.tests. They
// have to allow the same moves, and show each player the same things.
import random
import server/backend
import server/private_rows { Private }
import server/saved_state
import ../share/picture { Picture, Side }
import ../share/words { Word }
import ./another_word
import ./dealing
import ./drawing
import ./game { Game }
import ./games { Board, Progress }
import ./guessing
import ./icon { Guess, Status }
import ./lobby
import ./model { Entry, Model, Move, Showing }
import ./rounds
import ./state { State }

// The first four draw. Without fresh eyes they're the ones at the deal, and two may join later.
const cast: List<Text> = [
  "hal", "ann", "bo", "cy", "di", "mal", "ed", "flo", "gus", "ivy", "jo", "kit",
]

fn people(has_fresh_eyes: Bool) -> List<Text> {
  if has_fresh_eyes { cast } else { cast[..6] }
}

// One code begins with the other, so that a game would notice being given the other's rows.
const codes: List<Text> = ["G", "GG"]

// With fewer than 16 words, the four icons share labels.
data Settings {
  word_count: Int,
  first_side: Side,
  guesses_needed: Int,
  has_fresh_eyes: Bool = false,
  player_count: Int = 4,
}

fn draw_settings(edit rng: random.Rng) -> Settings {
  Settings {
    word_count: [4, 5, 15, 16, 17][rng.below(5)],
    first_side: [12, 12, 16, 20][rng.below(4)],
    guesses_needed: 1 + rng.below(3),
  }
}

// There are just enough players, or one or two more.
fn draw_fresh_settings(edit rng: random.Rng) -> Settings {
  (first_side, guesses_needed, fewest) =
    [(12, 1, 4), (12, 2, 7), (12, 3, 10), (16, 1, 5), (16, 2, 9), (20, 1, 6)][rng.below(6)]
  Settings {
    word_count: [4, 7, 16, 17][rng.below(4)],
    first_side,
    guesses_needed,
    has_fresh_eyes: true,
    player_count: fewest + rng.below(3),
  }
}

fn board_of(db: State, code: Str, who: Str) -> Board? {
  games.board(backend.fake_user(who), db, code) catch _ { panic("a board is never refused") }
}

// The deal is random, so the model is told who got which word.
fn begin(edit db: State, code: Str, settings: Settings, secret: [u8]) -> Model {
  Settings { word_count, first_side, guesses_needed, has_fresh_eyes, player_count } = settings
  words = List.filled_by(word_count, at => Word("word {at}"))
  created = Moment.epoch()
  db.games.insert(code, Game {
    host_id: "hal",
    title: "Friday",
    created,
    words,
    first_side,
    guesses_needed,
    has_fresh_eyes,
  })

  players = cast[..player_count]
  for at, who in players {
    send(edit db, code, who, 1, :join)
    lobby.set_designer(backend.fake_user(who), edit db, code, at < 4)
  }

  var tx = saved_state.fake_tx("hal", created)
  dealing.deal_directly(backend.fake_user("hal"), edit db, edit tx, code, secret)

  blank = Picture.blank(first_side)
  entries = db.icons.all().under(code).to_list().map((((_, number), icon)) => Entry {
    number,
    artist: icon.artist_id,
    word: word_of(db, code, icon.artist_id),
    labels: icon.labels,
    now: Showing { picture: blank },
    untouched: blank,
  })

  Model {
    players,
    words,
    entries,
    needed: guesses_needed,
    shares_labels: word_count < 16,
    has_fresh_eyes,
  }
}

fn send(edit db: State, code: Str, who: Str, round: Int, move: Move) {
  (user, now) = (backend.fake_user(who), Moment.epoch())
  var tx = saved_state.fake_tx(who, now)
  match move {
    :join => lobby.join(user, edit db, edit tx, code)
    :set_closed(is_closed) => lobby.set_closed(user, edit db, code, is_closed)
    :draw(picture) => drawing.save(user, edit db, code, round, picture, false)
    :another_word => another_word.give(user, edit db, tx, code, Random.bytes(32))
    :open_guessing => rounds.open_guessing(user, edit db, edit tx, code, round)
    :guess(number, label) => guessing.guess(user, edit db, code, round, number, label)
    :peek(number) => guessing.peek(user, now, edit db, code, number)
    :end_round(limit) => rounds.end_round(user, edit db, edit tx, code, round, limit)
    :finish => rounds.finish(user, edit db, code, round)
  }
}

// It leans toward right guesses and the right person, so that games get as far as their last size.
fn draw_move(edit rng: random.Rng, model: Model) -> (Text, Move) {
  (anyone, entry) = (draw_person(edit rng, model), model.entries[rng.below(4)])
  (host, artist) = if rng.below(8) == 0 { (anyone, anyone) } else { (cast[0], entry.artist) }
  if rng.chance(if model.phase is :drawing { 0.15 } else { 0.01 }) {
    return (artist, :another_word)
  }

  panel = entry.now.panel
  judge = if panel.is_empty() or rng.chance(0.4) { anyone } else { panel[rng.below(panel.size)] }
  match rng.below(if model.phase is :guessing { 400 } else { 130 }) {
    0..=79 => (artist, :draw(scribbled(edit rng, entry.now.picture)))
    80..=89 => (host, :open_guessing)
    90..=109 => (host, :end_round(1 + rng.below(4)))
    110..=119 => (judge, :peek(entry.number))
    120..=122 => (anyone, :join)
    123 if model.round > 2 => (host, :finish)
    124..=125 => (judge, :guess(entry.number, "dodo"))
    126..=127 => (host, :set_closed(rng.chance(0.5)))
    128..=259 => (judge, :guess(entry.number, entry.labels[rng.below(4)]))
    else => (judge, :guess(entry.number, entry.word))
  }
}

fn draw_person(edit rng: random.Rng, model: Model) -> Text {
  choices = people(model.has_fresh_eyes)
  copy choices[rng.below(choices.size)]
}

fn scribbled(edit rng: random.Rng, take picture: Picture) -> Picture {
  for _ in 0..rng.below(4) {
    at = rng.below(picture.squares.size)
    picture.squares[at] = not picture.squares[at]
  }

  picture
}

fn expect_same_view(db: State, code: Str, model: Model, who: Text) {
  found = board_of(db, code, who)
  expect (found is not none) == model.players.has(who)
  board = found else return
  expect (board.phase, board.round, board.is_closed) == (model.phase, model.round, model.is_closed)
  expect board.cards == model.cards(who) and board.covered_cards == model.covered_cards(who)
  expect board.stories.sorted_by(story => story.number) == model.stories(who)
  for player in board.players {
    Progress { done, total } = player.progress
    if model.phase is :guessing {
      expect (done, total - done) == model.guesses_made_and_left(player.id)
    }
  }

  open = model.entries.first_where(entry => entry.artist == who and entry.untouched is not none)
  expect board.easel?.picture == open?.now.picture and board.easel?.word == open?.word
  expect (board.easel?.may_change_word == true) == model.may_change_word(who)
  expect board.scores.size == if model.phase is :finished { model.players.size } else { 0 }
  for score in board.scores {
    expect score.points == model.points(score.id)
    expect score.place == 1 + model.players.count(other => model.points(other) > score.points)
  }
}

// Who is on an icon's panel at its present size, apart from those that the model knows of.
fn newly_appointed(db: State, code: Str, entry: Entry) -> List<Text> {
  cast.filter(who => {
    db.panels.get((code, entry.number, who)) == entry.now.picture.side
      and not entry.now.panel.has(who)
  })
}

fn word_of(db: State, code: Str, artist: Str) -> Word {
  board_of(db, code, artist)?.easel?.word else panic("its artist is told")
}

fn all_labels(db: State, code: Str) -> List<List<Word>> {
  db.icons.all().under(code).values().map(icon => copy icon.labels)
}

// Plays two games in turn, and after each move calls `look` with its game's code and someone to
// look as.
fn play_two_games(
  seed: u32,
  has_fresh_eyes: Bool,
  look: fn(State, Text, Model, Text),
) -> List<Model> {
  var rng = random.new(seed), db = State {}, models = List<Model>()
  for who in cast { db.names.insert(who, who) }
  for code in codes {
    settings = if has_fresh_eyes { draw_fresh_settings(edit rng) } else { draw_settings(edit rng) }
    models.push(begin(edit db, code, settings, "{code} {seed}"))
  }

  for turn in 0..400 {
    code = codes[turn % 2]
    edit model = models[turn % 2]
    (who, move) = draw_move(edit rng, model)
    round = copy model.round
    if model.play(who, move) {
      expect send(edit db, code, who, round, move) succeeds
      if move is :another_word {
        model.change_word(who, word_of(db, code, who), all_labels(db, code))
      }

      if has_fresh_eyes and move is :open_guessing | :end_round(_) and model.phase is :guessing {
        model.appoint(model.entries.map(entry => newly_appointed(db, code, entry)))
      }
    } else {
      expect send(edit db, code, who, round, move) fails _
    }

    expect not has_fresh_eyes or model.has_enough_fresh_players()
    look(db, code, model, draw_person(edit rng, model))
  }

  models
}

test "a game allows and shows what the plain version does" (seed: u32) {
  set_time_limit(2m)
  _ = play_two_games(seed, false, expect_same_view)
}

test "a game with fresh eyes allows and shows what the plain version does" (seed: u32) {
  set_time_limit(2m)
  _ = play_two_games(seed, true, expect_same_view)
}

test "random games get far enough to reach every fate, and the end" {
  set_time_limit(2m)
  var played = List<Model>()
  has_fresh_eyes = each(false, true)
  for seed in 0..30 {
    played.append(play_two_games(u32(seed), has_fresh_eyes, expect_same_view))
  }

  for shares_labels in [false, true] {
    alike = played.filter(model => model.shares_labels == shares_labels)
    expect alike.any(model => model.phase is :finished)
    expect alike.any(model => model.entries.count(entry => entry.old_word is not none) > 1)
    for status in Status.all {
      expect alike.any(model => model.entries.any(entry => entry.status == status))
    }
  }

  expect played.any(model => model.entries.any(entry => not entry.peekers.is_empty()))
}

test "another word may be any of the list's, and the labels of all the icons give no hint of it" {
  set_time_limit(2m)
  word_count = each(5, 6, 10, 16)
  var given = Set<Word>(), seen = [0, 0, 0, 0, 0], right = [0, 0, 0, 0, 0]
  for seed in 0..1000 {
    var db = State {}
    _ = begin(edit db, "G", Settings { word_count, first_side: 12, guesses_needed: 2 }, "{seed}")
    send(edit db, "G", "ann", 1, :another_word)
    (word, labels) = (word_of(db, "G", "ann"), all_labels(db, "G"))
    given.add(word)
    for icon in db.icons.all().values().filter(it => it.artist_id == "ann") {
      for label in icon.labels {
        icons = labels.count(others => others.has(label))
        seen[icons] += 1
        if label == word { right[icons] += 1 }
      }
    }
  }

  // However many icons a label is on, it's the new word one time in four.
  expect given.size == word_count
  for icons, total in seen {
    if total >= 800 { expect 20 <= 100 * right[icons] / total < 30 }
  }
}

// ## Other players' picks

// Changes the others' picks in ways that `who` mustn't notice. At a size that's still open, each
// moves on to the next label. At one that's over, the guessers pass their picks round, which keeps
// the totals.
fn with_other_picks(take db: State, code: Str, model: Model, who: Text) -> State {
  for entry in model.entries {
    for at, showing in entry.earlier + [entry.now] {
      is_open =
        at == entry.earlier.size and entry.status is :in_play and model.phase is not :finished
      others = showing.picks.map((id, pick) => (copy id, copy pick)).filter(((id, _)) => id != who)
      for turn, (id, pick) in others {
        position = entry.labels.find(pick.label) else panic("a pick is a label")
        label = if is_open {
          entry.labels[(position + 1) % 4]
        } else {
          others[(turn + 1) % others.size].1.label
        }

        key = (Text(code), entry.number, Int(showing.picture.side), id)
        db.guesses.put(key, Private(id, Guess { label, round: pick.round }))
      }
    }
  }

  db
}

// The final scores are meant to show how many right guesses each player made.
fn without_scores(board: Board?) -> Board? { Board { ..try board, scores: [] } }

fn expect_picks_hidden(db: State, code: Str, model: Model, who: Text) {
  changed = with_other_picks(copy db, code, model, who)
  expect without_scores(board_of(changed, code, who)) == without_scores(board_of(db, code, who))
}

test "a board never shows who picked what, or the totals at a size that's still open" (seed: u32) {
  set_time_limit(2m)
  _ = play_two_games(seed, false, expect_picks_hidden)
}

test "nor does a board with fresh eyes" (seed: u32) {
  set_time_limit(2m)
  _ = play_two_games(seed, true, expect_picks_hidden)
}
