// The rules that `State.rules` holds every change to. A rule is a sentence for the log, and a test
// that compares the State before and after the change.
//
// Each section begins by listing its rules. `keeps_rule` guards one as the server runs, and
// `proved require kept` has `stet prove` show that no change can break it. The four whose proofs
// carry from change to change are listed in `State.rules` itself.
import server/private_rows { Private }
import server/saved_state { Tx }
import ../share/picture { Allowance, next_side, sizes_left }
import ../share/words { Word }
import ./game { Game, max_hosted_games }
import ./icon { Icon }
import ./state { Answers, GuessKey, Guesses, IconKey, State }

fn inside<T>(stored: Private<T>) -> read T? {
  from stored

  stored.read(private_rows.read_as(stored.owner))
}

// ## Games and players

pub fn guard_games_and_players(before: State, after: State, edit tx: Tx) {
  var kept = tx.keeps_rule(
    "only its host can change a game",
    only_host_changes_game(before, after, tx.user_id),
  )
  proved require kept

  kept = tx.keeps_rule("nobody hosts too many games", hosting_is_limited(before, after))
  proved require kept

  kept = tx.keeps_rule("a game starts at 12, 16 or 20", first_size_is_offered(before, after))
  proved require kept

  kept = tx.keeps_rule(
    "people join by choice, and only the host removes them",
    players_join_by_choice(before, after, tx.user_id),
  )
  proved require kept

  kept = tx.keeps_rule("nobody joins a closed game", closed_games_admit_nobody(before, after))
  proved require kept

  kept =
    tx.keeps_rule("a game's setup is fixed once the words are dealt", setup_is_fixed(before, after))
  proved require kept

  kept = tx.keeps_rule(
    "a finished game stays finished, and an icon that's out stays out",
    endings_are_final(before, after),
  )
  proved require kept

  kept =
    tx.keeps_rule("a game goes through its phases in order", phases_are_in_order(before, after))
  proved require kept

  kept = tx.keeps_rule("a deleted game leaves nothing behind", deletions_are_whole(before, after))
  proved require kept
}

fn only_host_changes_game(before: State, after: State, user_id: Str) -> Bool {
  after.games.all_old_rows(before.games, game => game.host_id == user_id)
    and after.games.all_new_values(before.games, game => game.host_id, id => id == user_id)
}

fn hosting_is_limited(before: State, after: State) -> Bool {
  after.games.all_new_values(
    before.games,
    game => game.host_id,
    id => after.games.count_by(it => it.host, id) <= max_hosted_games,
  )
}

fn first_size_is_offered(before: State, after: State) -> Bool {
  after.games.all_new_values(before.games, game => game.first_side, side => side is 12 | 16 | 20)
}

fn players_join_by_choice(before: State, after: State, user_id: Str) -> Bool {
  after.players.all_changes(before.players, ((code, id), _, player) => {
    id == user_id or (player is none and before.games.get(code)?.host_id == user_id)
  })
}

fn closed_games_admit_nobody(before: State, after: State) -> Bool {
  after.players.all_changes(before.players, ((code, _), old_player, new_player) => {
    (none, some(_)) = (old_player, new_player) else return true
    before.games.get(code)?.is_closed != true and after.games.get(code)?.is_closed != true
  })
}

// Its players are part of the setup, since an icon would lose a judge if one of them left.
fn setup_is_fixed(before: State, after: State) -> Bool {
  same_settings = after.games.all_changes(before.games, (_, old_game, new_game) => {
    (some(previous), some(game)) = (old_game, new_game) else return true
    if previous.phase is :lobby { return true }
    game.title == previous.title
      and game.words == previous.words
      and game.first_side == previous.first_side
      and game.guesses_needed == previous.guesses_needed
      and game.shares_labels == previous.shares_labels
      and game.has_fresh_eyes == previous.has_fresh_eyes
  })

  same_players = after.players.all_changes(before.players, ((code, _), old_player, new_player) => {
    game = after.games.get(code) else return new_player is none
    is_late_guesser = old_player is none and new_player?.is_designer == false
    game.phase is :lobby or is_late_guesser
  })

  same_settings and same_players
}

// Their words may have been shown to everyone, so they can never be judged again.
fn endings_are_final(before: State, after: State) -> Bool {
  games_stay = after.games.all_changes(before.games, (_, old_game, new_game) => {
    old_game?.phase != :finished or new_game is none or new_game?.phase == :finished
  })

  icons_stay = after.icons.all_changes(before.icons, (_, old_icon, new_icon) => {
    (some(previous), some(icon)) = (old_icon, new_icon) else return true
    previous.status is :in_play or icon.status == previous.status
  })

  games_stay and icons_stay
}

fn phases_are_in_order(before: State, after: State) -> Bool {
  after.games.all_changes(before.games, (_, old_game, new_game) => {
    game = new_game else return true
    previous = old_game else return game.phase is :lobby and game.round == 1
    is_step_in_round(previous, game) or is_next_round(previous, game)
  })
}

fn is_step_in_round(previous: Game, game: Game) -> Bool {
  if game.round != previous.round or game.retouch_limit != previous.retouch_limit { return false }
  match (previous.phase, game.phase) {
    (:lobby, :drawing) => true
    (:drawing | :retouching, :guessing) => true
    (:guessing | :retouching, :finished) => true
    (from, to) => from == to
  }
}

fn is_next_round(previous: Game, game: Game) -> Bool {
  previous.phase is :guessing
    and previous.round.checked_add(1) == game.round
    and game.phase is :retouching | :guessing | :finished
}

// Otherwise a later game that drew the same code would inherit players, icons or guesses.
fn deletions_are_whole(before: State, after: State) -> Bool {
  after.games.all_changes(before.games, (code, _, game) => {
    if game is not none { return true }
    after.players.keys_in(:under(code)).is_empty()
      and after.icons.keys_in(:under(code)).is_empty()
      and after.answers.keys_in(:under(code)).is_empty()
      and after.old_words.keys_in(:under(code)).is_empty()
      and after.guesses.keys_in(:under(code)).is_empty()
      and after.peeks.keys_in(:under(code)).is_empty()
      and after.panels.keys_in(:under(code)).is_empty()
  })
}

// ## The deal

pub fn guard_deal(before: State, after: State, edit tx: Tx) {
  var kept =
    tx.keeps_rule("icons and words come only from the deal", icons_come_from_deal(before, after))
  proved require kept

  kept = tx.keeps_rule(
    "a word is a label on its own icon, and on no other unless they share labels",
    words_fit_labels(before, after),
  )
  proved require kept

  kept = tx.keeps_rule(
    "an icon keeps its artist, and its word and labels unless a word is given up",
    deal_is_fixed(before, after),
  )
  proved require kept
}

fn icons_come_from_deal(before: State, after: State) -> Bool {
  icons_are_new = after.icons.all_changes(before.icons, (key, old_icon, new_icon) => {
    (none, some(icon)) = (old_icon, new_icon) else return true
    game = after.games.get(key.0) else return false
    is_deal(before, after, key.0)
      and icon == Icon { artist_id: icon.artist_id, labels: icon.labels, picture: icon.picture }
      and icon.picture.side == game.first_side
      and after.answers.get(key)?.owner == icon.artist_id
  })

  words_are_dealt = after.answers.all_changes(before.answers, ((code, _), old_answer, answer) => {
    answer is none or old_answer is not none or is_deal(before, after, code)
  })

  icons_are_new and words_are_dealt
}

fn is_deal(before: State, after: State, code: Str) -> Bool {
  before.games.get(code)?.phase == :lobby and after.games.get(code)?.phase == :drawing
}

// Peeks and early reveals go by `shares_labels`, so it has to be right. A game's icons are all
// added by one change, so for the deal, those are the ones to compare.
fn words_fit_labels(before: State, after: State) -> Bool {
  after.answers.all_changes(before.answers, (key, old_answer, answer) => {
    stored = answer else return true
    (some(word), some(icon)) = (inside(stored), after.icons.get(key)) else return false
    if old_answer is none and not icon.labels.has(word) { return false }
    if after.games.get(key.0)?.shares_labels == true { return true }
    if old_answer is not none {
      keys = after.icons.keys_in(:under(key.0))
      return keys.all(it => it == key or after.icons.get(it)?.labels.has(word) != true)
    }

    after.icons.all_changes(before.icons, (other_key, _, other) => {
      other_key == key or other?.labels.has(word) != true
    })
  })
}

// An icon and its word are only removed along with their game.
fn deal_is_fixed(before: State, after: State) -> Bool {
  same_answers = after.answers.all_changes(before.answers, (key, old_answer, _) => {
    is_given_up = after.old_words.has(key) and not before.old_words.has(key)
    old_answer is none or is_given_up or not after.games.has(key.0)
  })

  same_icons = after.icons.all_changes(before.icons, ((code, _), old_icon, new_icon) => {
    previous = old_icon else return true
    icon = new_icon else return not after.games.has(code)
    icon.artist_id == previous.artist_id
      and (icon.labels == previous.labels or may_trade_labels(before, after, code))
  })

  same_answers and same_icons
}

fn may_trade_labels(before: State, after: State, code: Str) -> Bool {
  after.games.get(code)?.shares_labels == true
    and after.old_words.count_under(code) > before.old_words.count_under(code)
}

// ## Another word

pub fn guard_another_word(before: State, after: State, edit tx: Tx) {
  kept = tx.keeps_rule(
    "a designer gives up their word at most once, and before the guessing",
    words_are_given_up_once(before, after, tx.user_id),
  )
  proved require kept
}

// An icon has one row for the word that was given up, and it never changes. So with
// `deal_is_fixed`, this keeps its word from changing twice.
fn words_are_given_up_once(before: State, after: State, user_id: Str) -> Bool {
  after.old_words.all_changes(before.old_words, (key, earlier, given_up) => {
    stored = given_up else return not after.games.has(key.0)
    (some(icon), some(old_answer), some(answer)) =
      (after.icons.get(key), before.answers.get(key), after.answers.get(key)) else return false
    is_own = icon.artist_id == user_id and stored.owner == user_id and answer.owner == user_id
    is_in_time =
      before.games.get(key.0)?.phase == :drawing and after.games.get(key.0)?.phase == :drawing
    is_replaced = inside(stored) == inside(old_answer) and inside(answer) != inside(old_answer)
    starts_over = not icon.picture.squares.has(true) and not icon.is_ready
    earlier is none and is_own and is_in_time and is_replaced and starts_over
  })
}

// `words_fit_labels` says this of the deal.
pub fn words_stay_labels(before: State, after: State) -> Bool {
  claim if words_are_sound(after) { result }

  after.icons.all_changes(before.icons, (key, _, _) => has_word_as_label(after, key))
    and after.answers.all_changes(before.answers, (key, _, _) => has_word_as_label(after, key))
}

fn has_word_as_label(db: State, key: IconKey) -> Bool {
  icon = db.icons.get(key) else return true
  word_in(db.answers, key) is some(word) and icon.labels.has(word)
}

// Otherwise someone would judge an icon whose word they'd been shown as their own.
pub fn new_words_are_undealt(before: State, after: State) -> Bool {
  // This spares each change's proof the walk below.
  spec are_undealt = every key: IconKey {
    if before.answers.row(key) is not none
        and not identical(after.answers.row(key), before.answers.row(key))
        and word_in(after.answers, key) is some(word) {
      is_undealt(before, key.0, word)
    }
  }

  claim if are_undealt { result }

  after.answers.all_changes(before.answers, (key, old_answer, _) => {
    (some(_), some(word)) = (old_answer, word_in(after.answers, key)) else return true
    before.icons.keys_in(:under(key.0)).all(other => {
      word_in(before.answers, other) != word and word_in(before.old_words, other) != word
    })
  })
}

pub spec fn is_undealt(db: State, code: Str, word: Word) -> Bool {
  every key: IconKey {
    key.0 != code or (word_in(db.answers, key) != word and word_in(db.old_words, key) != word)
  }
}

pub fn word_in(answers: Answers, key: IconKey) -> Word? {
  stored = try answers.get(key)
  copy inside(stored)
}

// Each icon's word is one of its four labels, and is no other icon's in its game. The rest is what
// it takes to carry that on to the next change.
pub spec fn words_are_sound(db: State) -> Bool {
  words_are_labels = every key: IconKey {
    if db.icons.row(key) is some(icon) {
      db.games.row(key.0) is some(game)
        and game.phase is not :lobby
        and icon.labels.size == 4
        and word_in(db.answers, key) is some(word)
        and icon.labels.has(word)
        and (if word_in(db.old_words, key) is some(old_word) and not game.shares_labels {
          icon.labels.has(old_word)
        })
    } else {
      db.answers.row(key) is none and db.old_words.row(key) is none
    }
  }

  words_are_labels and every key: IconKey {
    every other: IconKey {
      if other.0 == key.0 and other != key and word_in(db.answers, key) is some(word) {
        word_in(db.answers, other) != word
      }
    }
  }
}

pub proof fn new_state_has_sound_words() { claim words_are_sound(State {}) }

// ## Guesses and peeks

pub fn guard_guesses_and_peeks(before: State, after: State, edit tx: Tx) {
  var kept = tx.keeps_rule(
    "nobody judges their own icon, or one whose answer they've seen",
    judges_are_fair(before, after),
  )
  proved require kept

  kept = tx.keeps_rule(
    "players make their own guesses, while the guessing is open",
    guesses_are_genuine(before, after, tx.user_id),
  )
  proved require kept

  kept = tx.keeps_rule(
    "a guess picks one of its icon's labels, and stands once its round is over",
    guesses_stand(before, after),
  )
  proved require kept

  kept = tx.keeps_rule(
    "a player peeks for themselves, and only where that spoils nothing",
    peeks_are_harmless(before, after, tx.user_id),
  )
  proved require kept
}

// A peek is never forgotten, so it bars its player at every later size too.
fn judges_are_fair(before: State, after: State) -> Bool {
  peeks_are_kept = after.peeks.all_changes(before.peeks, ((code, _, _), _, peek) => {
    peek is not none or not after.games.has(code)
  })

  peeks_are_kept
    and after.guesses.all_changes(before.guesses, ((code, number, _, judge_id), _, guess) => {
      if guess is none { return true }
      icon = after.icons.get((code, number)) else return false
      icon.artist_id != judge_id and not after.peeks.has((code, number, judge_id))
    })
}

fn guesses_are_genuine(before: State, after: State, user_id: Str) -> Bool {
  after.guesses.all_changes(before.guesses, ((code, number, side, judge_id), _, guess) => {
    if guess is none { return not after.games.has(code) }
    icon = after.icons.get((code, number)) else return false
    is_open = after.games.get(code)?.phase == :guessing and icon.status is :in_play
    judge_id == user_id
      and guess?.owner == user_id
      and after.players.has((code, judge_id))
      and is_open
      and icon.picture.side == side
  })
}

fn guesses_stand(before: State, after: State) -> Bool {
  after.guesses.all_changes(before.guesses, ((code, number, _, _), old_guess, new_guess) => {
    stored = new_guess else return true
    (some(game), some(icon)) =
      (after.games.get(code), after.icons.get((code, number))) else return false
    if old_guess is some(earlier) and inside(earlier)?.round != game.round { return false }
    inside(stored) is some(guess) and guess.round == game.round and icon.labels.has(guess.label)
  })
}

fn peeks_are_harmless(before: State, after: State, user_id: Str) -> Bool {
  after.peeks.all_changes(before.peeks, ((code, number, player_id), _, peek) => {
    if peek is none { return true }
    (some(game), some(icon)) =
      (after.games.get(code), after.icons.get((code, number))) else return false
    is_own = player_id == user_id and after.players.has((code, player_id))
    is_open = game.phase is :guessing and icon.status is :in_play
    who_know = 1 + after.peeks.count_under((code, number))  // The artist is one of them.
    has_judges = after.players.count_under(code) - who_know >= game.guesses_needed
    has_guessed = after.panels.get((code, number, player_id)) is some(side)
      and after.guesses.has((code, number, Int(side), player_id))
    is_spare = if game.has_fresh_eyes { has_guessed } else { has_judges }
    is_own and is_open and is_spare and not game.shares_labels
  })
}

// ## Panels

pub fn guard_panels(before: State, after: State, edit tx: Tx) {
  var kept = tx.keeps_rule(
    "a panel takes only fresh players, as the guessing opens, and keeps them",
    panels_take_fresh_players(before, after),
  )
  proved require kept

  kept = tx.keeps_rule(
    "with fresh eyes, only an icon's panel at a size guesses at that size",
    only_panels_judge(before, after),
  )
  proved require kept
}

// A player has one row for an icon, and it never changes. So with `only_panels_judge`, this keeps
// anyone from judging an icon at two sizes.
fn panels_take_fresh_players(before: State, after: State) -> Bool {
  after.panels.all_changes(before.panels, ((code, number, player_id), old_side, new_side) => {
    side = new_side else return not after.games.has(code)
    (some(previous), some(game), some(icon)) = (
      before.games.get(code),
      after.games.get(code),
      after.icons.get((code, number)),
    ) else return false
    is_fresh =
      old_side is none and icon.artist_id != player_id and after.players.has((code, player_id))
    is_opening =
      game.phase is :guessing and (previous.phase is not :guessing or previous.round != game.round)
    game.has_fresh_eyes
      and is_fresh
      and is_opening
      and icon.status is :in_play
      and icon.picture.side == side
  })
}

fn only_panels_judge(before: State, after: State) -> Bool {
  after.guesses.all_changes(before.guesses, ((code, number, side, judge_id), _, guess) => {
    if guess is none or after.games.get(code)?.has_fresh_eyes == false { return true }
    after.panels.get((code, number, judge_id)) is some(panel_side) and panel_side == side
  })
}

// Nobody leaves after the deal, so only a change to an icon or its panels could leave it short.
pub fn fresh_players_last(before: State, after: State) -> Bool {
  claim if no_icon_is_short(after) { result }

  after.icons.all_changes(before.icons, (key, _, _) => has_fresh_players(after, key))
    and after.panels.all_changes(before.panels, ((code, number, _), _, _) => {
      has_fresh_players(after, (code, number))
    })
}

// Until the guessing opens at its present size, that's one of its later sizes too.
fn has_fresh_players(db: State, key: IconKey) -> Bool {
  claim if no_icon_is_short(db) { result }

  (some(game), some(icon)) = (db.games.get(key.0), db.icons.get(key)) else return true
  if not game.has_fresh_eyes or icon.status is not :in_play { return true }
  awaits_panel = game.phase is :drawing | :retouching and icon.sized_in_round == game.round
  later_sizes = sizes_left(icon.picture.side) - if awaits_panel { 0 } else { 1 }
  used_up = 1 + db.panels.count_under(key)  // The artist is one of them.
  db.players.count_under(key.0) - used_up >= game.guesses_needed * later_sizes
}

// Every icon has its fresh players, whether it has changed or not. The rest is what it takes to
// carry that on to the next change.
pub spec fn no_icon_is_short(db: State) -> Bool {
  rounds_count_up = every code: Text {
    if db.games.row(code) is some(game) { game.round >= 1 }
  }

  rounds_count_up and every key: IconKey {
    seated = db.panels.count_in(:under(key))
    if db.icons.row(key) is some(icon) {
      db.games.row(key.0) is some(game)
        and game.phase is not :lobby
        and icon.sized_in_round <= game.round
        and can_be_judged(game, icon, db.players.count_in(:under(key.0)) - 1 - seated)
    } else {
      seated == 0
    }
  }
}

spec fn can_be_judged(game: Game, icon: Icon, fresh: Int) -> Bool {
  if not game.has_fresh_eyes or icon.status is not :in_play { return true }
  later_sizes = match icon.picture.side {
    20 => 4
    16 => 3
    12 => 2
    10 => 1
    else => 0
  }

  awaits_panel = game.phase is :drawing | :retouching and icon.sized_in_round == game.round
  fresh >= game.guesses_needed * later_sizes + if awaits_panel { game.guesses_needed } else { 0 }
}

pub proof fn new_state_has_no_short_icon() { claim no_icon_is_short(State {}) }

// ## Fates

pub fn guard_fates(before: State, after: State, edit tx: Tx) {
  var kept = tx.keeps_rule(
    "an icon's fate changes only when the host ends a round",
    fates_wait_for_round_end(before, after),
  )
  proved require kept

  kept = tx.keeps_rule(
    "only a blank grid is left out, as the first guessing opens",
    only_blanks_are_left_out(before, after),
  )
  proved require kept

  kept = tx.keeps_rule(
    "an icon shrinks, wins or is eliminated only after the required number of guesses",
    verdicts_have_enough_guesses(before, after),
  )
  proved require kept

  kept =
    tx.keeps_rule("most of its guessers decide an icon's fate", majority_decides(before, after))
  proved require kept

  kept = tx.keeps_rule(
    "ending a round decides every icon that its guesses decide",
    no_verdict_is_skipped(before, after),
  )
  proved require kept

  kept = tx.keeps_rule("an icon wins only at 8 by 8", champions_are_smallest(before, after))
  proved require kept
}

// `phases_are_in_order` and `only_host_changes_game` say when a round may end, and who ends it.
fn fates_wait_for_round_end(before: State, after: State) -> Bool {
  after.icons.all_changes(before.icons, ((code, _), old_icon, new_icon) => {
    (some(previous), some(icon)) = (old_icon, new_icon) else return true
    is_decided = icon.status != previous.status and icon.status is not :undrawn
    if not is_decided and icon.picture.side == previous.picture.side { return true }
    (some(old_game), some(game)) = (before.games.get(code), after.games.get(code)) else return false
    previous.status is :in_play and game.round != old_game.round
  })
}

// Leaving an icon out takes no guesses, so it would otherwise be a way round
// `verdicts_have_enough_guesses`.
fn only_blanks_are_left_out(before: State, after: State) -> Bool {
  after.icons.all_changes(before.icons, ((code, _), old_icon, new_icon) => {
    icon = new_icon else return true
    if icon.status is not :undrawn or old_icon?.status == :undrawn { return true }
    old_icon?.picture == icon.picture
      and not icon.picture.squares.has(true)
      and before.games.get(code)?.phase == :drawing
      and after.games.get(code)?.phase == :guessing
  })
}

fn verdicts_have_enough_guesses(before: State, after: State) -> Bool {
  after.icons.all_changes(before.icons, ((code, number), old_icon, new_icon) => {
    (some(previous), some(icon)) = (old_icon, new_icon) else return true
    side = previous.picture.side
    is_decided = icon.status != previous.status and icon.status is :eliminated | :champion
    if not is_decided and icon.picture.side == side { return true }
    game = before.games.get(code) else return false
    before.guesses.count_under((code, number, Int(side))) >= game.guesses_needed
  })
}

fn majority_decides(before: State, after: State) -> Bool {
  after.icons.all_changes(before.icons, (key, old_icon, new_icon) => {
    (some(previous), some(icon)) = (old_icon, new_icon) else return true
    side = previous.picture.side
    if previous.status is not :in_play { return true }
    if icon.status is :eliminated { return not were_most_right(before, key, side) }
    has_advanced = icon.status is :champion or icon.picture.side != side
    not has_advanced or were_most_right(before, key, side)
  })
}

// `majority_decides` stops a wrong verdict, and this stops a round from ending without a right one.
fn no_verdict_is_skipped(before: State, after: State) -> Bool {
  after.games.all_changes(before.games, (code, old_game, new_game) => {
    (some(previous), some(game)) = (old_game, new_game) else return true
    if game.round == previous.round { return true }
    keys = before.icons.keys_in(:under(code))
    keys.all(key => has_its_verdict(before, after, key, previous.guesses_needed))
  })
}

fn has_its_verdict(before: State, after: State, key: IconKey, needed: Int) -> Bool {
  (some(previous), some(icon)) = (before.icons.get(key), after.icons.get(key)) else return false
  if previous.status is not :in_play { return true }
  side = previous.picture.side
  if before.guesses.count_under((key.0, key.1, Int(side))) < needed { return true }
  if were_most_right(before, key, side) {
    icon.status is :champion or (icon.status is :in_play and icon.picture.side < side)
  } else {
    icon.status is :eliminated
  }
}

fn were_most_right(db: State, key: IconKey, side: Int) -> Bool {
  claim result == is_recognized(db.answers, db.guesses, key, side)

  2 * right_guesses(db.answers, db.guesses, key, side)
    > db.guesses.count_under((key.0, key.1, side))
}

pub spec fn is_recognized(answers: Answers, guesses: Guesses, key: IconKey, side: Int) -> Bool {
  opaque
  2 * right_guesses(answers, guesses, key, side) > guesses.count_in(:under((key.0, key.1, side)))
}

// This counts for itself, so that it would catch a slip in how rounds.stet gets its count.
pub fn right_guesses(answers: Answers, guesses: Guesses, key: IconKey, side: Int) -> Int {
  answer = answers.get(key) else return 0
  stored = guesses.all().under((key.0, key.1, side)).values()
  stored.count(guess => inside(guess)?.label == inside(answer))
}

fn champions_are_smallest(before: State, after: State) -> Bool {
  after.icons.all_changes(before.icons, (_, old_icon, new_icon) => {
    icon = new_icon else return true
    icon.status is not :champion or old_icon?.status == :champion or icon.picture.side == 8
  })
}

// ## Pictures

pub fn guard_pictures(before: State, after: State, edit tx: Tx) {
  var kept = tx.keeps_rule(
    "retouching never changes more squares than the round allows",
    retouching_is_limited(before, after),
  )
  proved require kept

  kept = tx.keeps_rule(
    "the pictures that are kept are the ones that were judged",
    judged_pictures_are_kept(before, after),
  )
  proved require kept

  kept = tx.keeps_rule(
    "only its artist changes an icon, and only before it's judged",
    only_artist_draws(before, after, tx.user_id),
  )
  proved require kept
}

// Shrinking sets an icon's allowance, and nothing else changes it. So it limits the sum of all the
// saves at one size, and not just each of them.
fn retouching_is_limited(before: State, after: State) -> Bool {
  after.icons.all_changes(before.icons, ((code, _), old_icon, new_icon) => {
    (some(previous), some(icon)) = (old_icon, new_icon) else return true
    if icon.picture.side == previous.picture.side { return is_fair_retouch(previous, icon) }
    after.games.get(code) is some(game) and is_fair_shrink(previous, icon, game.retouch_limit)
  })
}

fn is_fair_retouch(previous: Icon, icon: Icon) -> Bool {
  if icon.allowance != previous.allowance { return false }
  allowance = previous.allowance else return true
  icon.picture == previous.picture
    or icon.picture.changes_from(allowance.original) <= allowance.changes
}

fn is_fair_shrink(previous: Icon, icon: Icon, limit: Int) -> Bool {
  side = next_side(previous.picture.side) else return false
  icon.picture == previous.picture.shrunk_to(side)
    and icon.allowance == Allowance { original: icon.picture, changes: limit }
}

// An icon can only be drawn on in the round when it came to its size, so that's part of its
// history.
fn judged_pictures_are_kept(before: State, after: State) -> Bool {
  after.icons.all_changes(before.icons, ((code, _), old_icon, new_icon) => {
    (some(previous), some(icon)) = (old_icon, new_icon) else return true
    if icon.status is not :in_play and icon.picture != previous.picture { return false }
    if icon.picture.side == previous.picture.side {
      return icon.larger == previous.larger and icon.sized_in_round == previous.sized_in_round
    }

    icon.larger == previous.larger + [previous.picture]
      and icon.sized_in_round == after.games.get(code)?.round
  })
}

fn only_artist_draws(before: State, after: State, user_id: Str) -> Bool {
  after.icons.all_changes(before.icons, ((code, _), old_icon, new_icon) => {
    (some(previous), some(icon)) = (old_icon, new_icon) else return true
    if icon.picture == previous.picture or icon.picture.side != previous.picture.side {
      return true
    }

    game = before.games.get(code) else return false
    is_in_time = game.phase is :drawing | :retouching and previous.sized_in_round == game.round
    previous.artist_id == user_id and is_in_time
  })
}

// The harm that `only_artist_draws` is there to stop, with no mention of phases or rounds.
pub fn guessed_pictures_stay(before: State, after: State) -> Bool {
  // This spares each change's proof the walk below.
  spec are_guessed_pictures_kept = every key: GuessKey {
    if after.guesses.row(key) is not none
        and after.icons.row((key.0, key.1)) is some(icon)
        and icon.picture.side == key.2 {
      before.icons.row((key.0, key.1))?.picture == icon.picture
    }
  }

  claim if are_guessed_pictures_kept { result }

  after.icons.all_changes(before.icons, ((code, number), old_icon, new_icon) => {
    icon = new_icon else return true
    old_icon?.picture == icon.picture
      or after.guesses.keys_in(:under((code, number, Int(icon.picture.side)))).is_empty()
  })
}

// There's no guess at a size that an icon has yet to reach, or that its artist can still work on.
pub spec fn guesses_follow_drawing(db: State) -> Bool {
  rounds_count_up = every code: Text {
    if db.games.row(code) is some(game) { game.round >= 1 }
  }

  no_icon_is_ahead = every key: IconKey {
    if db.icons.row(key) is some(icon) {
      db.games.row(key.0) is some(game) and icon.sized_in_round <= game.round
    }
  }

  no_guess_is_early = every key: GuessKey {
    db.guesses.row(key) is none or has_been_shown(db, (key.0, key.1), key.2)
  }

  rounds_count_up and no_icon_is_ahead and no_guess_is_early
}

spec fn has_been_shown(db: State, key: IconKey, side: Int) -> Bool {
  (some(game), some(icon)) = (db.games.row(key.0), db.icons.row(key)) else return false
  is_being_retouched = game.phase is :retouching and icon.sized_in_round == game.round
  game.phase is not :lobby | :drawing
    and (side > icon.picture.side or (side == icon.picture.side and not is_being_retouched))
}

pub proof fn new_state_has_no_early_guess() { claim guesses_follow_drawing(State {}) }
