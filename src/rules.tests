// These tests break each rule on purpose. The mutations never do, so nothing else would notice if a
// rule were weakened or removed.
import server/private_rows { Private }
import server/saved_state
import ../share/picture { Picture, Side }
import ../share/words { Word }
import ./game { Game, Phase, Player }
import ./icon { Guess, Icon, Status }
import ./roles { Role }

// Hal hosts the game "G", and Ann, Bo and Di play too. Icon 1 is Ann's, and is an owl.
fn sample(phase: Phase) -> State {
  var db = State {}
  db.games.insert("G", game_of("hal", phase))
  for id in ["hal", "ann", "bo", "di"] { db.players.insert(("G", id), designer) }
  labels = game_of("hal", phase).words
  db.icons.insert(("G", 1), Icon { artist_id: "ann", labels, picture: Picture.blank(12) })
  db.answers.insert(("G", 1), Private("ann", Word("owl")))
  db
}

fn change_game(edit db: State, change: fn(edit Game)) { _ = db.games.update("G", change) }
fn change_icon(edit db: State, change: fn(edit Icon)) { _ = db.icons.update(("G", 1), change) }

fn add_guess(edit db: State, judge_id: Str, label: Word = "key", side: Int = 12, round: Int = 1) {
  db.guesses.put(("G", 1, side, judge_id), Private(judge_id, Guess { label, round }))
}

const designer = Player { joined: Moment.epoch(), is_designer: true }

fn game_of(host_id: Str, phase: Phase) -> Game {
  Game {
    host_id,
    title: "Friday",
    created: Moment.epoch(),
    words: ["kite", "owl", "key", "sun"],
    first_side: 12,
    guesses_needed: 2,
    phase,
  }
}

// Returns the name of the first rule that this user's edit breaks, or "" if it's allowed.
fn broken_by(before: State, user_id: Str, role: Int = 0, make_edit: fn(edit State)) -> Text {
  var after = copy before, tx = saved_state.fake_tx(user_id, Moment.epoch(), role)
  make_edit(edit after)
  saved_state.run_rules(before, after, edit tx)
  if tx.broken_rule is some(rule) { "{rule.text()}" } else { "" }
}

test "only staff can set someone else's name" {
  db = State {}
  expect broken_by(db, "ann", it => it.names.put("ann", "Ann")) == ""
  expect broken_by(db, "bo", Role.staff.rank(), it => it.names.put("ann", "Ann")) == ""
  expect broken_by(db, "bo", it => it.names.put("ann", "Ann"))
    == "only staff can set someone else's name"
}

test "only its host can change a game" {
  (db, rule) = (sample(:lobby), "only its host can change a game")
  expect broken_by(db, "hal", it => it.games.put("G", game_of("hal", :drawing))) == ""
  expect broken_by(db, "ann", it => it.games.put("G", game_of("hal", :drawing))) == rule
  expect broken_by(db, "ann", it => it.games.put("G", game_of("ann", :lobby))) == rule
  expect broken_by(db, "ann", it => it.games.put("H", game_of("hal", :lobby))) == rule
  expect broken_by(db, "ann", it => it.games.remove("G")) == rule
}

test "nobody hosts too many games" {
  var db = State {}
  for at in 0..499 { db.games.insert("{at}", game_of("hal", :lobby)) }
  expect broken_by(db, "hal", it => it.games.put("G", game_of("hal", :lobby))) == ""
  db.games.insert("G", game_of("hal", :lobby))
  expect broken_by(db, "hal", it => it.games.put("H", game_of("hal", :lobby)))
    == "nobody hosts too many games"
  expect broken_by(db, "ann", it => it.games.put("H", game_of("ann", :lobby))) == ""

  // Someone who had more before there was a limit can still play them.
  db.games.insert("H", game_of("hal", :lobby))
  expect broken_by(db, "hal", it => it.games.put("G", game_of("hal", :drawing))) == ""
}

test "a game starts at 12, 16 or 20" {
  first_side = each(8, 10, 12, 16, 20)
  game = Game { ..game_of("hal", :lobby), first_side }
  expect broken_by(sample(:lobby), "hal", it => it.games.put(each("G", "H"), game))
    == if first_side >= 12 { "" } else { "a game starts at 12, 16 or 20" }
}

test "people join by choice, and only the host removes them" {
  (db, rule) = (sample(:lobby), "people join by choice, and only the host removes them")
  expect broken_by(db, "cy", it => it.players.put(("G", "cy"), designer)) == ""
  expect broken_by(db, "hal", it => it.players.put(("G", "cy"), designer)) == rule
  expect broken_by(db, each("hal", "bo"), it => it.players.remove(("G", "bo"))) == ""
  expect broken_by(db, "ann", it => it.players.remove(("G", "bo"))) == rule
}

test "nobody joins a closed game" {
  (open, rule) =
    (sample(each(:lobby, :drawing, :guessing, :retouching)), "nobody joins a closed game")
  var closed = copy open
  change_game(edit closed, game => { game.is_closed = true })
  guesser = Player { ..designer, is_designer: false }
  expect broken_by(open, "cy", it => it.players.put(("G", "cy"), guesser)) == ""
  expect broken_by(closed, "cy", it => it.players.put(("G", "cy"), guesser)) == rule
  expect broken_by(closed, "ann", it => change_game(edit it, game => { game.is_closed = false }))
    == "only its host can change a game"
}

type Setting = title | words | first_side | guesses_needed | shares_labels | fresh_eyes

fn alter(edit db: State, setting: Setting) {
  change_game(edit db, game => match setting {
    :title => game.title = "Monday"
    :words => game.words.push("bell")
    :first_side => game.first_side = 16
    :guesses_needed => game.guesses_needed = 1
    :shares_labels => game.shares_labels = true
    :fresh_eyes => game.has_fresh_eyes = true
  })
}

test "a game's setup is fixed once the words are dealt" {
  phase = each(Phase.all)
  db = sample(phase)
  verdict = if phase is :lobby { "" } else { "a game's setup is fixed once the words are dealt" }
  for setting in Setting.all {
    expect broken_by(db, "hal", it => alter(edit it, setting)) == verdict
  }

  guesser = Player { ..designer, is_designer: false }
  expect broken_by(db, "bo", it => it.players.remove(("G", "bo"))) == verdict
  expect broken_by(db, "bo", it => it.players.put(("G", "bo"), guesser)) == verdict
  expect broken_by(db, "cy", it => it.players.put(("G", "cy"), designer)) == verdict
  expect broken_by(db, "cy", it => it.players.put(("G", "cy"), guesser)) == ""
}

// Every move that a game may make from its first round, with the round that it's then in.
const fair_moves: List<(Phase, Phase, Int)> = [
  (:lobby, :drawing, 1),
  (:drawing, :guessing, 1),
  (:retouching, :guessing, 1),
  (:retouching, :finished, 1),
  (:guessing, :finished, 1),
  (:guessing, :retouching, 2),
  (:guessing, :guessing, 2),
  (:guessing, :finished, 2),
]

test "a game goes through its phases in order" {
  rule = "a game goes through its phases in order"
  from = each(Phase.lobby, :drawing, :guessing, :retouching)
  (to, round) = (each(Phase.all), each(0..=3))
  is_fair = fair_moves.has((from, to, round)) or (to == from and round == 1)
  moved = Game { ..game_of("hal", to), round }
  expect broken_by(sample(from), "hal", it => it.games.put("G", moved))
    == if is_fair { "" } else { rule }
  expect broken_by(State {}, "hal", it => it.games.put("G", moved))
    == if to is :lobby and round == 1 { "" } else { rule }
}

test "a round keeps the retouch limit that it began with" {
  raised = Game { ..game_of("hal", :retouching), retouch_limit: 20 }
  expect broken_by(sample(:retouching), "hal", it => it.games.put("G", raised))
    == "a game goes through its phases in order"
}

type Rows = players | icons | answers | old_words | guesses | peeks | panels

fn delete_game(edit db: State, forgetting: Rows? = none) {
  db.games.remove("G")
  if forgetting != :players { db.players.clear() }
  if forgetting != :icons { db.icons.clear() }
  if forgetting != :answers { db.answers.clear() }
  if forgetting != :old_words { db.old_words.clear() }
  if forgetting != :guesses { db.guesses.clear() }
  if forgetting != :peeks { db.peeks.clear() }
  if forgetting != :panels { db.panels.clear() }
}

test "a deleted game leaves nothing behind" {
  var db = judged(["owl"])
  db.peeks.insert(("G", 1, "hal"), Moment.epoch())
  db.panels.insert(("G", 1, "hal"), 12)
  db.old_words.insert(("G", 1), Private("ann", Word("sun")))
  expect broken_by(db, "hal", it => delete_game(edit it)) == ""
  for rows in Rows.all {
    expect broken_by(db, "hal", it => delete_game(edit it, forgetting: rows))
      == "a deleted game leaves nothing behind"
  }
}

// Deals two icons that have only "sun" in common.
fn deal(edit db: State, anns: Word = "owl") {
  change_game(edit db, game => { game.phase = :drawing })
  picture = Picture.blank(12)
  db.icons.put(("G", 1), Icon { artist_id: "ann", labels: ["owl", "sun"], picture })
  db.icons.put(("G", 2), Icon { artist_id: "bo", labels: ["key", "sun"], picture })
  db.answers.put(("G", 1), Private("ann", anns))
  db.answers.put(("G", 2), Private("bo", Word("key")))
}

fn without_icons(phase: Phase) -> State {
  var db = State {}
  db.games.insert("G", game_of("hal", phase))
  db
}

fn broken_by_deal(slip: fn(edit State)) -> Text {
  broken_by(without_icons(:lobby), "hal", it => {
    deal(edit it)
    slip(edit it)
  })
}

test "icons and words come only from the deal" {
  rule = "icons and words come only from the deal"
  expect broken_by_deal(_ => {}) == ""
  expect broken_by(without_icons(:drawing), "hal", it => deal(edit it)) == rule
  expect broken_by_deal(it => it.answers.remove(("G", 1))) == rule
  expect broken_by_deal(it => it.answers.put(("G", 1), Private("bo", Word("owl")))) == rule
  expect broken_by_deal(it => alter(edit it, :first_side)) == rule
  expect broken_by_deal(it => change_icon(edit it, icon => icon.larger.push(Picture.blank(16))))
    == rule
}

test "a word is a label on its own icon, and on no other unless they share labels" {
  rule = "a word is a label on its own icon, and on no other unless they share labels"
  var db = without_icons(:lobby)
  expect broken_by(db, "hal", it => deal(edit it, anns: "kite")) == rule
  expect broken_by(db, "hal", it => deal(edit it, anns: "sun")) == rule
  alter(edit db, :shares_labels)
  expect broken_by(db, "hal", it => deal(edit it, anns: "sun")) == ""
}

test "an icon keeps its artist, and its word and labels unless a word is given up" {
  rule = "an icon keeps its artist, and its word and labels unless a word is given up"
  db = sample(:drawing)
  expect broken_by(db, "bo", it => change_icon(edit it, icon => { icon.artist_id = "bo" })) == rule
  expect broken_by(db, "ann", it => change_icon(edit it, icon => icon.labels.reverse())) == rule
  expect broken_by(db, "ann", it => it.answers.put(("G", 1), Private("ann", Word("key")))) == rule
  expect broken_by(db, "hal", it => it.icons.remove(("G", 1))) == rule

  // Even then, labels change only if the icons share them.
  expect broken_by(db, "ann", it => change_word(edit it, "bell", is_traded: true)) == rule
  expect broken_by(shared_sample(), "ann", it => change_word(edit it, "bell", is_traded: true))
    == ""
  expect broken_by(
    shared_sample(),
    "ann",
    it => change_icon(edit it, icon => icon.labels.reverse()),
  ) == rule
}

// Ann gives up her word for this one.
fn change_word(edit db: State, word: Word, is_traded: Bool = false) {
  db.old_words.put(("G", 1), db.answers.get(("G", 1)) else panic("she has one"))
  db.answers.put(("G", 1), Private("ann", word))
  if is_traded {
    change_icon(edit db, icon => { icon.labels[1] = word })
  }
}

// Icon 2 is Bo's, and is a sun.
fn add_bos_icon(edit db: State) {
  db.icons.put(("G", 2), Icon {
    artist_id: "bo",
    labels: ["key", "sun"],
    picture: Picture.blank(12),
  })

  db.answers.put(("G", 2), Private("bo", Word("sun")))
}

fn shared_sample() -> State {
  var db = sample(:drawing)
  alter(edit db, :shares_labels)
  add_bos_icon(edit db)
  db
}

test "another word is a label on its own icon, and on no other unless they share labels" {
  rule = "a word is a label on its own icon, and on no other unless they share labels"
  var db = sample(:drawing)
  add_bos_icon(edit db)
  expect broken_by(db, "ann", it => change_word(edit it, "kite")) == ""
  expect broken_by(db, "ann", it => change_word(edit it, "key")) == rule
  expect broken_by(shared_sample(), "ann", it => change_word(edit it, "key")) == ""
}

test "a designer gives up their word at most once, and before the guessing" {
  rule = "a designer gives up their word at most once, and before the guessing"
  var db = sample(:drawing)
  expect broken_by(db, "ann", it => change_word(edit it, "key")) == ""
  expect broken_by(db, "ann", it => change_word(edit it, "owl")) == rule
  expect broken_by(db, "hal", it => change_word(edit it, "key")) == rule

  var drawn_on = copy db, done = copy db
  flip(edit drawn_on, [0])
  change_icon(edit done, icon => { icon.is_ready = true })
  for unfit in [drawn_on, done, sample(:guessing), sample(:retouching), sample(:finished)] {
    expect broken_by(unfit, "ann", it => change_word(edit it, "key")) == rule
  }

  change_word(edit db, "key")
  expect broken_by(db, "ann", it => change_word(edit it, "sun"))
    == "an icon keeps its artist, and its word and labels unless a word is given up"
  expect broken_by(db, "ann", it => it.old_words.remove(("G", 1))) == rule
  expect broken_by(db, "ann", it => it.old_words.put(("G", 1), Private("ann", Word("sun")))) == rule
}

test "an icon's word is always one of its labels" {
  rule = "an icon's word is always one of its labels"
  expect broken_by(sample(:drawing), "ann", it => change_word(edit it, "bell")) == rule
  expect rule == broken_by(shared_sample(), "ann", it => {
    change_word(edit it, "key")
    _ = it.icons.update(("G", 2), icon => { icon.labels[1] = "owl" })
  })
}

test "another word is one that nobody has been dealt" {
  rule = "another word is one that nobody has been dealt"
  var db = shared_sample()
  db.old_words.insert(("G", 2), Private("bo", Word("key")))
  expect broken_by(db, "ann", it => change_word(edit it, "kite")) == ""
  expect broken_by(db, "ann", it => change_word(edit it, each("sun", "key"))) == rule
}

test "nobody judges their own icon, or one whose answer they've seen" {
  var db = sample(:guessing)
  rule = "nobody judges their own icon, or one whose answer they've seen"
  db.peeks.insert(("G", 1, "hal"), Moment.epoch())
  expect broken_by(db, "hal", it => add_guess(edit it, "hal")) == rule
  expect broken_by(db, "hal", it => it.peeks.remove(("G", 1, "hal"))) == rule
  expect broken_by(db, "bo", it => add_guess(edit it, "bo")) == ""
  expect broken_by(db, "ann", it => add_guess(edit it, "ann")) == rule
}

test "players make their own guesses, while the guessing is open" {
  var db = sample(:guessing)
  rule = "players make their own guesses, while the guessing is open"
  expect broken_by(db, "hal", it => add_guess(edit it, "bo")) == rule
  expect broken_by(db, "mal", it => add_guess(edit it, "mal")) == rule
  expect broken_by(db, "bo", it => add_guess(edit it, "bo", side: 10)) == rule
  as_hal = Private("hal", Guess { label: "key", round: 1 })
  expect broken_by(db, "bo", it => it.guesses.put(("G", 1, 12, "bo"), as_hal)) == rule
  expect broken_by(sample(each(:drawing, :finished)), "bo", it => add_guess(edit it, "bo")) == rule
  add_guess(edit db, "bo")
  expect broken_by(db, "hal", it => it.guesses.remove(("G", 1, 12, "bo"))) == rule
  change_icon(edit db, icon => { icon.status = :eliminated })
  expect broken_by(db, "hal", it => add_guess(edit it, "hal")) == rule
}

test "a guess picks one of its icon's labels, and stands once its round is over" {
  rule = "a guess picks one of its icon's labels, and stands once its round is over"
  var db = sample(:guessing)
  expect broken_by(db, "bo", it => add_guess(edit it, "bo", "dodo")) == rule
  expect broken_by(db, "bo", it => add_guess(edit it, "bo", round: 2)) == rule
  add_guess(edit db, "bo")
  expect broken_by(db, "bo", it => add_guess(edit it, "bo", "owl")) == ""
  end_round(edit db)
  expect broken_by(db, "bo", it => add_guess(edit it, "bo", "owl", round: 2)) == rule
  expect broken_by(db, "hal", it => add_guess(edit it, "hal", "owl", round: 2)) == ""
}

fn add_peek(edit db: State, player_id: Str) { db.peeks.put(("G", 1, player_id), Moment.epoch()) }

test "a player peeks for themselves, and only where that spoils nothing" {
  rule = "a player peeks for themselves, and only where that spoils nothing"
  db = sample(:guessing)
  expect broken_by(db, "bo", it => add_peek(edit it, "bo")) == ""
  expect broken_by(db, "hal", it => add_peek(edit it, "bo")) == rule
  expect broken_by(db, "mal", it => add_peek(edit it, "mal")) == rule

  var short_of_judges = copy db, sharing_labels = copy db, out = copy db
  add_peek(edit short_of_judges, "hal")
  alter(edit sharing_labels, :shares_labels)
  set_status(edit out, :eliminated)
  for unfit in [short_of_judges, sharing_labels, out, sample(:drawing)] {
    expect broken_by(unfit, "bo", it => add_peek(edit it, "bo")) == rule
  }
}

test "with fresh eyes, a peek takes a guess at any size, and no judge to spare" {
  var db = sample(:guessing)
  (side, rule) = (each(12, 16), "a player peeks for themselves, and only where that spoils nothing")
  alter(edit db, :fresh_eyes)
  db.panels.insert(("G", 1, "bo"), side)
  expect broken_by(db, "bo", it => add_peek(edit it, "bo")) == rule
  add_guess(edit db, "bo", side: side)
  add_peek(edit db, "hal")
  expect broken_by(db, "bo", it => add_peek(edit it, "bo")) == ""
  expect broken_by(db, "di", it => add_peek(edit it, "di")) == rule
  alter(edit db, :shares_labels)
  expect broken_by(db, "bo", it => add_peek(edit it, "bo")) == rule
}

// Ann's owl has had these guesses.
fn judged(labels: [Word]) -> State {
  var db = sample(:guessing)
  for at, label in labels { add_guess(edit db, "judge {at}", label) }
  db
}

fn set_status(edit db: State, status: Status) {
  change_icon(edit db, icon => { icon.status = status })
}

fn end_round(edit db: State) {
  change_game(edit db, game => { game.round += 1 })
}

fn eliminate(edit db: State) {
  end_round(edit db)
  set_status(edit db, :eliminated)
}

fn crown(edit db: State) {
  end_round(edit db)
  set_status(edit db, :champion)
}

fn shrink(edit db: State) {
  next = Game { ..game_of("hal", :retouching), round: 2, retouch_limit: 2 }
  db.games.put("G", next)
  change_icon(edit db, icon => { icon = icon.advanced(next) })
}

const enough_guesses_rule =
  "an icon shrinks, wins or is eliminated only after the required number of guesses"

test "an icon is eliminated only after the required number of guesses" {
  expect broken_by(judged(["owl", "key"]), "hal", eliminate) == ""
  var db = judged(["key"])
  expect broken_by(db, "hal", eliminate) == enough_guesses_rule
  add_guess(edit db, "bo", side: 16)
  expect broken_by(db, "hal", eliminate) == enough_guesses_rule
}

test "an icon shrinks or wins only after the required number of guesses" {
  var db = judged(["owl"])
  add_guess(edit db, "bo", "owl", side: 16)
  expect broken_by(db, "hal", shrink) == enough_guesses_rule
  expect broken_by(judged([]), "hal", crown) == enough_guesses_rule

  change_icon(edit db, icon => { icon.picture = Picture.blank(8) })
  add_guess(edit db, "bo", "owl", side: 8)
  expect broken_by(db, "hal", crown) == enough_guesses_rule
  add_guess(edit db, "di", "owl", side: 8)
  expect broken_by(db, "hal", crown) == ""
}

test "an icon that was decided on too few guesses, before they were required, stays decided" {
  var db = judged(["owl"])
  shrink(edit db)
  expect broken_by(db, "ann", it => flip(edit it, [0])) == ""
  change_game(edit db, game => { game.phase = :guessing })
  set_status(edit db, :champion)
  expect broken_by(db, "hal", end_round) == ""
}

test "most of its guessers decide an icon's fate" {
  rule = "most of its guessers decide an icon's fate"
  expect broken_by(judged(["owl", "owl", "key"]), "hal", eliminate) == rule
  expect broken_by(judged(["owl", "owl"]), "hal", shrink) == ""
  expect broken_by(judged(["owl", "key"]), "hal", shrink) == rule
  expect broken_by(judged(["key", "key"]), "hal", crown) == rule
}

test "ending a round decides every icon that its guesses decide" {
  rule = "ending a round decides every icon that its guesses decide"
  expect broken_by(judged(["owl", "owl"]), "hal", end_round) == rule
  expect broken_by(judged(["owl", "key"]), "hal", end_round) == rule
  expect broken_by(judged([each("key", "owl")]), "hal", end_round) == ""

  // Ending the game early doesn't end its round.
  ended = game_of("hal", :finished)
  expect broken_by(judged(["key", "key"]), "hal", it => it.games.put("G", ended)) == ""
}

fn flip(edit db: State, squares: [Int]) {
  change_icon(edit db, icon => {
    for at in squares { icon.picture.squares[at] = not icon.picture.squares[at] }
  })
}

test "an icon's fate changes only when the host ends a round" {
  (rule, user_id) = ("an icon's fate changes only when the host ends a round", each("hal", "ann"))
  expect broken_by(judged(["key", "key"]), user_id, it => set_status(edit it, :eliminated)) == rule
  expect broken_by(judged(["owl", "owl"]), user_id, it => set_status(edit it, :champion)) == rule
  expect rule == broken_by(judged(["owl", "owl"]), user_id, it => {
    change_icon(edit it, icon => { icon = icon.advanced(game_of("hal", :guessing)) })
  })
}

fn leave_out(edit db: State) {
  change_game(edit db, game => { game.phase = :guessing })
  set_status(edit db, :undrawn)
}

test "only a blank grid is left out, as the first guessing opens" {
  rule = "only a blank grid is left out, as the first guessing opens"
  var db = sample(:drawing)
  expect broken_by(db, "hal", leave_out) == ""
  expect broken_by(db, "hal", it => set_status(edit it, :undrawn)) == rule
  expect broken_by(sample(each(:guessing, :retouching)), "hal", leave_out) == rule
  flip(edit db, [143])
  expect broken_by(db, "hal", leave_out) == rule
}

test "an icon wins only at 8 by 8" {
  side = each(20, 16, 12, 10, 8)
  var db = sample(:guessing)
  change_icon(edit db, icon => { icon.picture = Picture.blank(side) })
  for judge_id in ["bo", "di"] { add_guess(edit db, judge_id, "owl", side) }
  expect broken_by(db, "hal", crown) == if side == 8 { "" } else { "an icon wins only at 8 by 8" }
}

test "the pictures that are kept are the ones that were judged" {
  rule = "the pictures that are kept are the ones that were judged"
  var db = judged(["owl", "owl"])
  expect rule == broken_by(db, "hal", it => {
    shrink(edit it)
    change_icon(edit it, icon => { icon.larger[0].squares[0] = true })
  })

  shrink(edit db)
  expect broken_by(db, "ann", it => change_icon(edit it, icon => icon.larger.clear())) == rule
  expect broken_by(db, "ann", it => change_icon(edit it, icon => { icon.sized_in_round = 3 }))
    == rule
  set_status(edit db, :eliminated)
  expect broken_by(db, "ann", it => flip(edit it, [0])) == rule
}

test "only its artist changes an icon, and only before it's judged" {
  rule = "only its artist changes an icon, and only before it's judged"
  expect broken_by(sample(:drawing), "ann", it => flip(edit it, [0])) == ""
  expect broken_by(sample(:drawing), "hal", it => flip(edit it, [0])) == rule
  expect broken_by(sample(:guessing), "ann", it => flip(edit it, [0])) == rule
}

test "everyone who judges an icon at one size sees the same picture" {
  var db = sample(:drawing)
  add_guess(edit db, "bo")
  expect broken_by(db, "ann", it => flip(edit it, [0]))
    == "everyone who judges an icon at one size sees the same picture"
}

test "retouching never changes more squares than the round allows" {
  rule = "retouching never changes more squares than the round allows"
  var db = judged(["owl", "owl"])
  expect rule == broken_by(db, "hal", it => {
    shrink(edit it)
    change_icon(edit it, icon => { icon.allowance = none })
  })

  shrink(edit db)
  expect broken_by(db, "ann", it => flip(edit it, [0, 1])) == ""
  expect broken_by(db, "ann", it => flip(edit it, [0, 1, 2])) == rule
  expect broken_by(db, "ann", it => change_icon(edit it, icon => { icon.allowance = none })) == rule
  flip(edit db, [0, 1])
  expect broken_by(db, "ann", it => flip(edit it, [2])) == rule
}

test "a finished game stays finished, and an icon that's out stays out" {
  rule = "a finished game stays finished, and an icon that's out stays out"
  var db = sample(:finished)
  set_status(edit db, :eliminated)
  expect broken_by(db, "hal", it => it.games.put("G", game_of("hal", :guessing))) == rule
  expect broken_by(db, "hal", it => change_icon(edit it, icon => { icon.status = :in_play }))
    == rule
}

// ## Fresh eyes

// Ann's icon has the six others that it needs, and these spare ones.
fn fresh_sample(phase: Phase, spares: [Str] = []) -> State {
  var db = sample(phase)
  alter(edit db, :fresh_eyes)
  for id in ["ed", "flo", "gus"] { db.players.insert(("G", id), designer) }
  for id in spares { db.players.insert(("G", id), designer) }
  db
}

fn open_with(edit db: State, panel: [Str], side: Side = 12) {
  change_game(edit db, game => { game.phase = :guessing })
  for id in panel { db.panels.put(("G", 1, id), side) }
}

fn reopen_with(edit db: State, stand_ins: [Str]) {
  end_round(edit db)
  open_with(edit db, stand_ins)
}

test "a panel takes only fresh players, as the guessing opens, and keeps them" {
  rule = "a panel takes only fresh players, as the guessing opens, and keeps them"
  var db = fresh_sample(:drawing, spares: ["ivy"])
  expect broken_by(db, "hal", it => open_with(edit it, ["hal", "bo"])) == ""
  expect broken_by(sample(:drawing), "hal", it => open_with(edit it, ["bo"])) == rule
  expect broken_by(db, "hal", it => open_with(edit it, ["ann"])) == rule
  expect broken_by(db, "hal", it => open_with(edit it, ["mal"])) == rule
  expect broken_by(db, "hal", it => open_with(edit it, ["bo"], side: 10)) == rule
  expect broken_by(db, "hal", it => it.panels.put(("G", 1, "bo"), 12)) == rule
  expect rule == broken_by(db, "hal", it => {
    leave_out(edit it)
    open_with(edit it, ["bo"])
  })

  open_with(edit db, ["bo", "di"])
  expect broken_by(db, "hal", it => reopen_with(edit it, ["ed"])) == ""
  expect broken_by(db, "hal", it => open_with(edit it, ["ed"])) == rule
  expect broken_by(db, "hal", it => it.panels.remove(("G", 1, "bo"))) == rule

  shrink_fresh(edit db)
  expect broken_by(db, "hal", it => open_with(edit it, ["ed"], side: 10)) == ""
  expect broken_by(db, "hal", it => open_with(edit it, ["bo"], side: 10)) == rule
}

fn shrink_fresh(edit db: State) {
  shrink(edit db)
  alter(edit db, :fresh_eyes)
}

test "with fresh eyes, only an icon's panel at a size guesses at that size" {
  rule = "with fresh eyes, only an icon's panel at a size guesses at that size"
  var db = fresh_sample(:drawing)
  open_with(edit db, ["bo", "di"])
  expect broken_by(db, "bo", it => add_guess(edit it, "bo")) == ""
  expect broken_by(db, "hal", it => add_guess(edit it, "hal")) == rule

  shrink_fresh(edit db)
  open_with(edit db, ["hal", "ed"], side: 10)
  expect broken_by(db, "hal", it => add_guess(edit it, "hal", side: 10, round: 2)) == ""
  expect broken_by(db, "bo", it => add_guess(edit it, "bo", side: 10, round: 2)) == rule
}

test "an icon keeps enough fresh players for its later sizes" {
  rule = "an icon keeps enough fresh players for its later sizes"
  var db = fresh_sample(:drawing)
  expect broken_by(db, "hal", it => open_with(edit it, ["bo", "di", "ed"])) == rule
  open_with(edit db, ["bo", "di"])
  expect broken_by(db, "hal", it => reopen_with(edit it, ["ed"])) == rule

  var lobby = without_icons(:lobby)
  alter(edit lobby, :fresh_eyes)
  for at in 0..6 { lobby.players.insert(("G", "player {at}"), designer) }
  expect broken_by(lobby, "hal", it => deal(edit it)) == rule
  lobby.players.insert(("G", "hal"), designer)
  expect broken_by(lobby, "hal", it => deal(edit it)) == ""
}
