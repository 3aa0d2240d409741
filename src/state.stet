// What the server saves. Rows are held in memory, and each change is synced to a log on disk before
// the reply is sent. rules.stet has the rules that every change has to follow.
import server/members
import server/private_rows { Private }
import server/saved_state
import server/store
import ../share/picture { Side }
import ../share/words { Word }
import ./game { Game, Player }
import ./icon { Guess, Icon }
import ./roles { Role }
import ./rules

// A form shows the message that follows each `where`.
pub type UserName = Text
  where not it.is_blank() and it.char_count() <= 100, "Enter a name of up to 100 characters."

// A key begins with its game's code, so the rows of one game are next to each other.
pub type PlayerKey = (Text, Text)           // code, user id
pub type IconKey = (Text, Int)              // code, the icon's number
pub type GuessKey = (Text, Int, Int, Text)  // code, the icon's number, its side, user id
pub type PeekKey = (Text, Int, Text)        // code, the icon's number, user id
pub type PanelKey = (Text, Int, Text)       // code, the icon's number, user id

// An answer belongs to its icon's artist, and a guess to its guesser. main.stet says who may read
// them.
pub type Answers = store.Table<IconKey, Private<Word>>
pub type Guesses = store.Table<GuessKey, Private<Guess>>

// With fresh eyes, the one size at which a player is or was on an icon's panel.
pub type Panels = store.Table<PanelKey, Side>

pub data GameIndexes { host: store.Index<Text> }

pub GameIndexes is store.Indexes<Text, Game> {
  fn add_keys(edit self, _code: Text, game: Game) { @host.add(game.host_id) }
}

pub data PlayerIndexes { user: store.Index<Text> }

pub PlayerIndexes is store.Indexes<PlayerKey, Player> {
  fn add_keys(edit self, key: PlayerKey, _player: Player) { @user.add(key.1) }
}

pub type State {
  // By user id. Show these to others, and not email addresses.
  pub names: store.Table<Text, UserName> = store.Table(),

  // By the code that players join with.
  pub games: store.Table<Text, Game, store.InMemory, GameIndexes> = store.Table(),
  pub players: store.Table<PlayerKey, Player, store.InMemory, PlayerIndexes> = store.Table(),
  pub icons: store.Table<IconKey, Icon> = store.Table(),
  pub answers: Answers = store.Table(),
  pub guesses: Guesses = store.Table(),
  pub peeks: store.Table<PeekKey, Moment> = store.Table(),  // when a player asked for an answer
  pub panels: Panels = store.Table(),
  pub old_words: Answers = store.Table(),  // the word that an icon's artist gave up for another
}

pub State is store.Tables

pub const database = saved_state.Database<State>.new()

// Users sign in with an email address that they've shown is theirs. Their session is in a cookie.
pub const store_options: saved_state.Options = saved_state.Options {
  members: members.Options {
    token_transport: :cookie,
    names: :confirmed_emails,
    // So that an admin who leaves can be removed by another.
    top_role: Role.admin.rank(),
  },
}

pub State is saved_state.Stored {
  keeps_members = true
  keeps_jobs = true
  staff_role = Role.staff.rank()  // The lowest rank for an export that takes `Staff`.

  // This runs after every change, whichever mutation, job or sign-up made it. If a rule is broken,
  // nothing is saved. The mutations refuse first, in their own words, and `proved require` has
  // `stet prove` show that none of them can break that rule.
  fn rules(before: State, after: State, edit tx: saved_state.Tx) {
    // A new table won't compile until it's listed here, as a reminder to give it rules.
    State {
      names,
      games: _,
      players: _,
      icons: _,
      answers: _,
      guesses: _,
      peeks: _,
      panels: _,
      old_words: _,
    } = after

    only_own_name = names.all_changes(before.names, (id, _, _) => id == tx.user_id)
    is_staff = tx.role >= Role.staff.rank()
    tx.guard_rule("only staff can set someone else's name", only_own_name or is_staff)

    kept_games = tx.keeps_rule(
      "only its host can change a game",
      rules.only_host_changes_game(before, after, tx.user_id),
    )
    proved require kept_games

    kept_quota =
      tx.keeps_rule("nobody hosts too many games", rules.hosting_is_limited(before, after))
    proved require kept_quota

    kept_sizes =
      tx.keeps_rule("a game starts at 12, 16 or 20", rules.first_size_is_offered(before, after))
    proved require kept_sizes

    kept_players = tx.keeps_rule(
      "people join by choice, and only the host removes them",
      rules.players_join_by_choice(before, after, tx.user_id),
    )
    proved require kept_players

    kept_closure =
      tx.keeps_rule("nobody joins a closed game", rules.closed_games_admit_nobody(before, after))
    proved require kept_closure

    kept_deal = tx.keeps_rule(
      "an icon keeps its artist, and its word and labels unless a word is given up",
      rules.deal_is_fixed(before, after),
    )
    proved require kept_deal

    kept_judges = tx.keeps_rule(
      "nobody judges their own icon, or one whose answer they've seen",
      rules.judges_are_fair(before, after),
    )
    proved require kept_judges

    kept_endings = tx.keeps_rule(
      "a finished game stays finished, and an icon that's out stays out",
      rules.endings_are_final(before, after),
    )
    proved require kept_endings

    kept_guesses = tx.keeps_rule(
      "players make their own guesses, while the guessing is open",
      rules.guesses_are_genuine(before, after, tx.user_id),
    )
    proved require kept_guesses

    kept_enough_guesses = tx.keeps_rule(
      "an icon shrinks, wins or is eliminated only after the required number of guesses",
      rules.verdicts_have_enough_guesses(before, after),
    )
    proved require kept_enough_guesses

    kept_majority = tx.keeps_rule(
      "most of its guessers decide an icon's fate",
      rules.majority_decides(before, after),
    )
    proved require kept_majority

    kept_pictures = tx.keeps_rule(
      "only its artist changes an icon, and only before it's judged",
      rules.only_artist_draws(before, after, tx.user_id),
    )
    proved require kept_pictures

    kept_allowances = tx.keeps_rule(
      "retouching never changes more squares than the round allows",
      rules.retouching_is_limited(before, after),
    )
    proved require kept_allowances

    kept_setup = tx.keeps_rule(
      "a game's setup is fixed once the words are dealt",
      rules.setup_is_fixed(before, after),
    )
    proved require kept_setup

    kept_order = tx.keeps_rule(
      "a game goes through its phases in order",
      rules.phases_are_in_order(before, after),
    )
    proved require kept_order

    kept_deletions = tx.keeps_rule(
      "a deleted game leaves nothing behind",
      rules.deletions_are_whole(before, after),
    )
    proved require kept_deletions

    kept_timing = tx.keeps_rule(
      "an icon's fate changes only when the host ends a round",
      rules.fates_wait_for_round_end(before, after),
    )
    proved require kept_timing

    kept_blanks = tx.keeps_rule(
      "only a blank grid is left out, as the first guessing opens",
      rules.only_blanks_are_left_out(before, after),
    )
    proved require kept_blanks

    kept_champions =
      tx.keeps_rule("an icon wins only at 8 by 8", rules.champions_are_smallest(before, after))
    proved require kept_champions

    kept_history = tx.keeps_rule(
      "the pictures that are kept are the ones that were judged",
      rules.judged_pictures_are_kept(before, after),
    )
    proved require kept_history

    kept_verdicts = tx.keeps_rule(
      "ending a round decides every icon that its guesses decide",
      rules.no_verdict_is_skipped(before, after),
    )
    proved require kept_verdicts

    kept_picks = tx.keeps_rule(
      "a guess picks one of its icon's labels, and stands once its round is over",
      rules.guesses_stand(before, after),
    )
    proved require kept_picks

    kept_peeks = tx.keeps_rule(
      "a player peeks for themselves, and only where that spoils nothing",
      rules.peeks_are_harmless(before, after, tx.user_id),
    )
    proved require kept_peeks

    kept_beginnings = tx.keeps_rule(
      "icons and words come only from the deal",
      rules.icons_come_from_deal(before, after),
    )
    proved require kept_beginnings

    kept_labels = tx.keeps_rule(
      "a word is a label on its own icon, and on no other unless they share labels",
      rules.words_fit_labels(before, after),
    )
    proved require kept_labels

    kept_old_words = tx.keeps_rule(
      "a designer gives up their word at most once, and before the guessing",
      rules.words_are_given_up_once(before, after, tx.user_id),
    )
    proved require kept_old_words

    kept_panels = tx.keeps_rule(
      "a panel takes only fresh players, as the guessing opens, and keeps them",
      rules.panels_take_fresh_players(before, after),
    )
    proved require kept_panels

    kept_fresh_eyes = tx.keeps_rule(
      "with fresh eyes, only an icon's panel at a size guesses at that size",
      rules.only_panels_judge(before, after),
    )
    proved require kept_fresh_eyes

    // These four rest on how the rows came to be, so their proofs carry that from change to change.
    words_stay_labels = rules.words_stay_labels(before, after)
    tx.guard_rule("an icon's word is always one of its labels", words_stay_labels)
    words_are_undealt = rules.new_words_are_undealt(before, after)
    tx.guard_rule("another word is one that nobody has been dealt", words_are_undealt)
    if not tx.skips_proof {
      proved require if rules.words_are_sound(before) { rules.words_are_sound(after) }
      proved require if rules.words_are_sound(before) { words_stay_labels }
      proved require if rules.words_are_sound(before) { words_are_undealt }
    }

    has_fresh_players = rules.fresh_players_last(before, after)
    tx.guard_rule("an icon keeps enough fresh players for its later sizes", has_fresh_players)
    if not tx.skips_proof {
      proved require if rules.no_icon_is_short(before) { rules.no_icon_is_short(after) }
      proved require if rules.no_icon_is_short(before) { has_fresh_players }
    }

    judges_see_one_picture = rules.guessed_pictures_stay(before, after)
    tx.guard_rule(
      "everyone who judges an icon at one size sees the same picture",
      judges_see_one_picture,
    )
    if not tx.skips_proof {
      proved require if rules.guesses_follow_drawing(before) { rules.guesses_follow_drawing(after) }
      proved require if rules.guesses_follow_drawing(before) { judges_see_one_picture }
    }
  }
}
