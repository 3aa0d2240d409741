// What a player sees of their games.
import server/backend { User }
import ../share/picture { Side }
import ./access { Seat }
import ./account
import ./dealing
import ./drawing { Easel }
import ./game { Phase }
import ./guessing { Card, CoveredCard }
import ./hosting { Setup }
import ./icon { Icon }
import ./results { Story }
import ./scores { Score }
import ./state { State }

pub data Summary {
  key code: Text,
  title: Text,
  host: Text,
  created: Moment,
  phase: Phase,
  player_count: Int,
}

// How many icons a player has to draw or guess at in this phase, and how many they've done.
pub data Progress { done: Int, total: Int }

pub data Listed {
  key id: Text,
  name: Text,
  is_me: Bool,
  is_host: Bool,
  is_designer: Bool,
  progress: Progress,
}

// A game's whole screen comes from one query, so its parts can't be from different rounds.
pub data Board {
  code: Text,
  title: Text,
  phase: Phase,
  round: Int,
  first_side: Side,
  guesses_needed: Int,
  has_fresh_eyes: Bool,
  retouch_limit: Int,
  is_closed: Bool,
  is_host: Bool,
  setup: Setup?,       // Only the host gets this.
  obstacle: Text?,     // why the words can't be dealt yet
  words_to_add: Int?,  // how many more would avoid shared labels. Only the host gets this.
  players: List<Listed>,
  easel: Easel?,
  cards: List<Card>,
  covered_cards: List<CoveredCard>,
  stories: List<Story>,
  scores: List<Score>,
  next_code: Text?,
}

// Gives the newest first.
export query mine(user: User, db: State) -> List<Summary> {
  summaries = access.joined_codes(db, user).filter_map(code => summarize(db, user, code))
  summaries.sorted_by(summary => summary.created).reversed()
}

fn summarize(db: State, user: User, code: Str) -> Summary? {
  seat = try access.find_seat(db, user, code)
  Summary {
    code,
    title: seat.game.title,
    host: account.name_of(db, seat.game.host_id),
    created: seat.game.created,
    phase: seat.game.phase,
    player_count: access.players(db, seat).size,
  }
}

// Gives none to someone who isn't in the game.
export query board(user: User, db: State, code: Text) -> Board? {
  spec has_joined = db.games.row(code) is not none and db.players.row((code, user.id)) is not none
  claim succeeds and (result is not none) == has_joined
  claim if succeeds and result is some(shown) {
    (shown.setup is not none) == (db.games.row(code)?.host_id == user.id)
      and (shown.words_to_add is none or db.games.row(code)?.host_id == user.id)
  }

  // Players are sent on just if the next game is there, and is their own host's.
  claim if succeeds and result is some(shown) and db.games.row(code) is some(game) {
    if game.next_code is some(next) and db.games.row(next)?.host_id == game.host_id {
      shown.next_code == next
    } else {
      shown.next_code is none
    }
  }

  seat = try access.find_seat(db, user, code)
  game = seat.game
  Board {
    code,
    title: game.title,
    phase: game.phase,
    round: game.round,
    first_side: game.first_side,
    guesses_needed: game.guesses_needed,
    has_fresh_eyes: game.has_fresh_eyes,
    retouch_limit: game.retouch_limit,
    is_closed: game.is_closed,
    is_host: seat.is_host(),
    setup: if seat.is_host() { Setup.of_game(game) } else { none },
    obstacle: dealing.obstacle(db, seat),
    words_to_add: if seat.is_host() { dealing.words_to_add(db, seat) } else { none },
    players: list_players(db, seat),
    easel: drawing.easel(db, seat),
    cards: guessing.cards(db, seat),
    covered_cards: guessing.covered_cards(db, seat),
    stories: results.stories(db, seat),
    scores: scores.final_scores(db, seat),
    next_code: access.next_code(db, seat),
  }
}

fn list_players(db: State, seat: Seat) -> List<Listed> {
  icons = access.icons(db, seat)
  access.players(db, seat).map(((id, player)) => Listed {
    id,
    name: account.name_of(db, id),
    is_me: id == seat.user_id,
    is_host: id == seat.game.host_id,
    is_designer: player.is_designer,
    progress: match seat.game.phase {
      :guessing => guessing_progress(db, seat, icons, id)
      else => drawing_progress(seat, icons, id)
    },
  })
}

fn drawing_progress(seat: Seat, icons: [(Int, Icon)], player_id: Str) -> Progress {
  theirs = icons.filter(((_, icon)) => icon.artist_id == player_id and icon.is_open(seat.game))
  Progress { done: theirs.count(((_, icon)) => icon.is_ready), total: theirs.size }
}

fn guessing_progress(db: State, seat: Seat, icons: [(Int, Icon)], player_id: Str) -> Progress {
  var done = 0, left = 0
  for (number, icon) in icons {
    if icon.status is not :in_play { continue }
    if access.has_guessed(db, seat, number, icon.picture.side, player_id) {
      done += 1
    } else if access.is_judge(db, seat, number, icon, player_id) {
      left += 1
    }
  }

  Progress { done, total: done + left }
}
