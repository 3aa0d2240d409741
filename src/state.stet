// What the server saves. Rows are held in memory, and each change is synced to a log on disk before
// the reply is sent. rules.stet has the rules that every change has to follow.
import server/members
import server/private_rows { Private }
import server/saved_state
import server/store
import ../share/picture { Side }
import ../share/words { Word }
import ./game { Game, Player }
import ./icon { Guess, Icon }
import ./roles { Role }
import ./rules

// A form shows the message that follows each `where`.
pub type UserName = Text
  where not it.is_blank() and it.char_count() <= 100, "Enter a name of up to 100 characters."

// A key begins with its game's code, so the rows of one game are next to each other.
pub type PlayerKey = (Text, Text)           // code, user id
pub type IconKey = (Text, Int)              // code, the icon's number
pub type GuessKey = (Text, Int, Int, Text)  // code, the icon's number, its side, user id
pub type PeekKey = (Text, Int, Text)        // code, the icon's number, user id
pub type PanelKey = (Text, Int, Text)       // code, the icon's number, user id

// An answer belongs to its icon's artist, and a guess to its guesser. main.stet says who may read
// them.
pub type Answers = store.Table<IconKey, Private<Word>>
pub type Guesses = store.Table<GuessKey, Private<Guess>>

// With fresh eyes, the one size at which a player is or was on an icon's panel.
pub type Panels = store.Table<PanelKey, Side>

pub data GameIndexes { host: store.Index<Text> }

pub GameIndexes is store.Indexes<Text, Game> {
  fn add_keys(edit self, _code: Text, game: Game) { @host.add(game.host_id) }
}

pub data PlayerIndexes { user: store.Index<Text> }

pub PlayerIndexes is store.Indexes<PlayerKey, Player> {
  fn add_keys(edit self, key: PlayerKey, _player: Player) { @user.add(key.1) }
}

pub type State {
  // By user id. Show these to others, and not email addresses.
  pub names: store.Table<Text, UserName> = store.Table(),

  // By the code that players join with.
  pub games: store.Table<Text, Game, store.InMemory, GameIndexes> = store.Table(),
  pub players: store.Table<PlayerKey, Player, store.InMemory, PlayerIndexes> = store.Table(),
  pub icons: store.Table<IconKey, Icon> = store.Table(),
  pub answers: Answers = store.Table(),
  pub guesses: Guesses = store.Table(),
  pub peeks: store.Table<PeekKey, Moment> = store.Table(),  // when a player asked for an answer
  pub panels: Panels = store.Table(),
  pub old_words: Answers = store.Table(),  // the word that an icon's artist gave up for another
}

pub State is store.Tables

pub const database = saved_state.Database<State>.new()

// Users sign in with an email address that they've shown is theirs. Their session is in a cookie.
pub const store_options: saved_state.Options = saved_state.Options {
  members: members.Options {
    token_transport: :cookie,
    names: :confirmed_emails,
    // So that an admin who leaves can be removed by another.
    top_role: Role.admin.rank(),
  },
}

pub State is saved_state.Stored {
  keeps_members = true
  keeps_jobs = true
  staff_role = Role.staff.rank()  // The lowest rank for an export that takes `Staff`.

  // This runs after every change, whichever mutation, job or sign-up made it. If a rule is broken,
  // nothing is saved. The mutations refuse first, in their own words.
  fn rules(before: State, after: State, edit tx: saved_state.Tx) {
    // A new table won't compile until it's listed here, as a reminder to give it rules.
    State {
      names,
      games: _,
      players: _,
      icons: _,
      answers: _,
      guesses: _,
      peeks: _,
      panels: _,
      old_words: _,
    } = after

    only_own_name = names.all_changes(before.names, (id, _, _) => id == tx.user_id)
    is_staff = tx.role >= Role.staff.rank()
    tx.guard_rule("only staff can set someone else's name", only_own_name or is_staff)

    rules.guard_games_and_players(before, after, edit tx)
    rules.guard_deal(before, after, edit tx)
    rules.guard_another_word(before, after, edit tx)
    rules.guard_guesses_and_peeks(before, after, edit tx)
    rules.guard_panels(before, after, edit tx)
    rules.guard_fates(before, after, edit tx)
    rules.guard_pictures(before, after, edit tx)

    // These four rest on how the rows came to be, so each proof carries a fact about all the rows
    // from one change to the next.
    words_stay_labels = rules.words_stay_labels(before, after)
    tx.guard_rule("an icon's word is always one of its labels", words_stay_labels)
    new_words_are_undealt = rules.new_words_are_undealt(before, after)
    tx.guard_rule("another word is one that nobody has been dealt", new_words_are_undealt)
    fresh_players_last = rules.fresh_players_last(before, after)
    tx.guard_rule("an icon keeps enough fresh players for its later sizes", fresh_players_last)
    guessed_pictures_stay = rules.guessed_pictures_stay(before, after)
    tx.guard_rule(
      "everyone who judges an icon at one size sees the same picture",
      guessed_pictures_stay,
    )

    // rules.tests breaks the rules on purpose, and sets `skips_proof` so that the proofs leave it
    // out. `keeps_rule` allows for that by itself, but these have to ask. package.stet keeps the
    // server from ever setting it.
    if not tx.skips_proof {
      proved require if rules.words_are_sound(before) { rules.words_are_sound(after) }
      proved require if rules.words_are_sound(before) { words_stay_labels }
      proved require if rules.words_are_sound(before) { new_words_are_undealt }
      proved require if rules.no_icon_is_short(before) { rules.no_icon_is_short(after) }
      proved require if rules.no_icon_is_short(before) { fresh_players_last }
      proved require if rules.guesses_follow_drawing(before) { rules.guesses_follow_drawing(after) }
      proved require if rules.guesses_follow_drawing(before) { guessed_pictures_stay }
    }
  }
}
