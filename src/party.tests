// Helpers that play a game through the server, for the other tests to start from.
import sim
import test_tabs { BrowserTab, css }
import server/scenarios { TestClient, wait }
import ../share/picture { Picture, Side }
import ../share/words { Word }
import ./account { joined }
import ./dealing
import ./drawing
import ./game { GuessCount }
import ./games { Board }
import ./guessing { Card }
import ./hosting { Setup }
import ./lobby
import ./rounds

// Hal hosts, and Ann, Bo, Cy and any others have joined.
pub data Party {
  code: Text,
  hal: TestClient,
  ann: TestClient,
  bo: TestClient,
  cy: TestClient,
  others: List<TestClient>,
}

// There are four for each player, so no two icons share a label.
pub const sixteen_words = """
  kite, owl, key, sun, anchor, bell, crown, duck, fish, ghost, heart, lamp, moon, pear, rocket, tent
  """

pub const four_words = "kite, owl, key, sun"

// ## Setting a game up

// Returns the code of a new game, which the others have joined. Its host is a designer too.
pub fn host_game(
  host: TestClient,
  setup: Setup,
  designers: [TestClient] = [],
  guessers: [TestClient] = [],
  follows: Text? = none,
) -> Text {
  code = host.send(Server.hosting.create(setup, follows))
  for player in designers + guessers { player.send(Server.lobby.join(code)) }
  for guesser in guessers { guesser.send(Server.lobby.set_designer(code, false)) }
  code
}

// The game is in its lobby, and everyone is a designer. Ann, Bo and Cy are the first three guests.
pub fn gathered(
  words: Str = sixteen_words,
  first_side: Side = 12,
  guesses_needed: GuessCount = 2,
  has_fresh_eyes: Bool = false,
  guest_count: Int = 3,
) -> Party {
  (hal, ann, bo, cy) = (joined("Hal"), joined("Ann"), joined("Bo"), joined("Cy"))
  others = List.filled_by(guest_count - 3, at => joined("guest-{at}"))
  setup = Setup { title: "Friday", words, first_side, guesses_needed, has_fresh_eyes }
  Party { code: host_game(hal, setup, [ann, bo, cy] + others), hal, ann, bo, cy, others }
}

pub fn dealt(words: Str = sixteen_words) -> Party {
  party = gathered(words)
  party.deal()
  party
}

// Everyone has drawn `corner()`, and the guessing is open.
pub fn drawn(words: Str = sixteen_words) -> Party {
  party = gathered(words)
  party.play_to_guessing(party.everyone())
  party
}

// Only Hal is a designer, and he has drawn. The guessing is open.
pub fn drawn_by_hal(guesses_needed: GuessCount) -> Party {
  party = gathered(four_words, guesses_needed: guesses_needed)
  party.play_to_guessing([party.hal])
  party
}

// Only Hal has drawn, and fresh eyes is on. Returns the guessers too.
pub fn drawn_fresh(guesser_count: Int) -> (Party, List<TestClient>) {
  party = gathered(has_fresh_eyes: true, guest_count: guesser_count)
  party.play_to_guessing([party.hal])
  (party, party.guests())
}

// The same people and setup, in the lobby of a new game.
pub fn Party.next_game(self) -> Party {
  setup = @board(@hal).setup else panic("the host has it")
  Party { ..self, code: host_game(@hal, setup, @guests()) }
}

// Everyone else only guesses.
pub fn Party.choose_designers(self, designers: [TestClient]) {
  for player in @everyone() { player.send(Server.lobby.set_designer(@code, false)) }
  for designer in designers { designer.send(Server.lobby.set_designer(@code, true)) }
}

pub fn Party.deal(self) { @hal.send(Server.dealing.deal(@code)) }

// Each of them hands in `corner()` as their first drawing.
pub fn Party.hand_in(self, artists: [TestClient]) {
  picture = corner(@board(@hal).first_side)
  for artist in artists { artist.send(Server.drawing.save(@code, 1, picture, true)) }
}

// Goes from the lobby to the first guessing, with just these players' icons.
pub fn Party.play_to_guessing(self, designers: [TestClient]) {
  @choose_designers(designers)
  @deal()
  @hand_in(designers)
  @open_guessing()
}

// ## Playing it

// The top left quarter is black, which it stays at every size.
pub fn corner(side: Int = 12) -> Picture {
  squares = List.filled_by(side * side, at => at % side < side / 2 and at / side < side / 2)
  Picture { side, squares }
}

pub fn flipped(take picture: Picture, squares: [Int]) -> Picture {
  for at in squares { picture.squares[at] = not picture.squares[at] }
  picture
}

pub fn guest(name: Str, code: Str) -> TestClient {
  player = joined(name)
  player.send(Server.lobby.join(code))
  player
}

pub fn Party.guests(self) -> List<TestClient> { [@ann, @bo, @cy] + @others }

pub fn Party.everyone(self) -> List<TestClient> { [@hal] + @guests() }

pub fn Party.board(self, player: TestClient) -> Board {
  player.send(Server.games.board(@code)) else panic("they aren't in the game")
}

pub fn Party.id_of(self, player: TestClient) -> Text {
  copy (@board(player).players.first_where(it => it.is_me) else panic("they aren't listed")).id
}

pub fn Party.ids_of(self, players: [TestClient]) -> List<Text> { players.map(it => @id_of(it)) }

// Those of the players who are offered a guess.
pub fn Party.judges(self, players: [TestClient]) -> List<TestClient> {
  players.filter(player => @board(player).cards.any(card => card.may_guess))
}

// Those of the players for whom an icon is covered.
pub fn Party.onlookers(self, players: [TestClient]) -> List<TestClient> {
  players.filter(player => @board(player).stories.any(story => story.picture is none))
}

// The guesses that have been made, and those that could be.
pub fn Party.progress(self) -> (Int, Int) {
  players = copy @board(@hal).players
  (players.sum(it => it.progress.done), players.sum(it => it.progress.total))
}

// An icon as its artist sees it, with its word.
pub fn Party.card_by(self, artist: TestClient) -> Card {
  copy @board(artist).cards.first_where(it => it.is_mine) else panic("their icon isn't in play")
}

// An icon's word, and the label that `judge` has its wrong guessers pick.
pub fn Party.labels_of(self, artist: TestClient) -> (Word, Word) {
  card = @card_by(artist)
  word = card.answer else panic("its artist knows it")
  decoy = card.labels.first_where(label => label != word) else panic("it has other labels")
  (word, decoy)
}

pub fn Party.judge(self, artist: TestClient, right: [TestClient] = [], wrong: [TestClient] = []) {
  (card, round) = (@card_by(artist), @board(artist).round)
  (word, decoy) = @labels_of(artist)
  for player in right {
    player.send(Server.guessing.guess(@code, round, card.number, word))
  }

  for player in wrong {
    player.send(Server.guessing.guess(@code, round, card.number, decoy))
  }
}

// Each artist may then retouch three squares.
pub fn Party.end_round(self) {
  @hal.send(Server.rounds.end_round(@code, @board(@hal).round, 3))
}

pub fn Party.open_guessing(self) {
  @hal.send(Server.rounds.open_guessing(@code, @board(@hal).round))
}

// ## The page

pub fn Party.open(self, player: TestClient) -> BrowserTab { player.open_tab("/games/{@code}") }

// A second device, which shares nothing with the first but its account.
pub fn Party.open_phone(self, player: TestClient) -> BrowserTab {
  player.open_tab("/games/{@code}", "phone")
}

// A wait that ran late would be a pause in the drawing, and those of a scene's first seconds do.
pub fn make_waits_exact() {
  sim.set_max_delay(0s)
  wait(5s)
}

// Ticks a square of the grid. It uses the keys, since a test with a pointer needs Chromium and is
// far slower.
pub fn tick(tab: BrowserTab, column: Int, row: Int) {
  spoken = tab.texts(css(".frame [aria-live]")).join("").replace(",", "")
  [from_row, from_column] = spoken.words().list().filter_map(word => word.to_int())
    else panic("the grid doesn't say where its cursor is")
  (across, down) = (column + 1 - from_column, row + 1 - from_row)
  tab.focus("Your grid")
  for _ in 0..across.abs() {
    tab.press(if across > 0 { "right" } else { "left" })
  }

  for _ in 0..down.abs() {
    tab.press(if down > 0 { "down" } else { "up" })
  }

  tab.press("space")
}

// Reads back the picture that's drawn under this label.
pub fn picture_shown(tab: BrowserTab, label: Str) -> Picture {
  svg = "svg[aria-label='{label}']"
  view_box = tab.attribute(css(svg), "viewBox") else panic("it has no size")
  var picture = Picture.blank(view_box.cut_last(' ').1?.to_int() else panic("it has no height"))
  path = tab.attribute(css("{svg} path:first-child"), "d") else ""
  for square in path.replace("M", "").split_text("h1v1h-1z") {
    (x, some(y)) = square.cut(' ') else continue
    (some(column), some(row)) = (x.to_int(), y.to_int()) else panic("that isn't a square")
    picture.squares[row * picture.side + column] = true
  }

  picture
}

pub fn grid(tab: BrowserTab) -> Picture { picture_shown(tab, "Your grid") }
