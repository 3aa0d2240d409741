// A game and its players, as they're saved.
import ../share/picture { Side, sizes_left }
import ../share/words { labels_per_icon, max_words, Word }

pub type Title = Text
  where not it.is_blank() and it.char_count() <= 60, "Enter a name of up to 60 characters."

pub type GuessCount = Int where 1 <= it <= 20, "Choose a number from 1 to 20."
pub type RetouchLimit = Int where 1 <= it <= 20, "Choose a number from 1 to 20."

// After the drawing, guessing and retouching take turns until the game is finished.
pub type Phase = lobby | drawing | guessing | retouching | finished

pub data Game {
  host_id: Text,
  title: Title,
  created: Moment,
  words: List<Word>,
  first_side: Side,
  guesses_needed: GuessCount,  // at one size, before an icon's fate is decided
  phase: Phase = :lobby,
  round: Int = 1,
  retouch_limit: RetouchLimit = 6,  // how many squares an artist may change in this round
  next_code: Text? = none,          // the game that its host set up to follow it
  shares_labels: Bool = false,      // whether one icon's word may be a label on another
  is_closed: Bool = false,          // whether its host has closed it to newcomers
  has_fresh_eyes: Bool = false,     // whether each icon gets a new panel of judges at every size
} where labels_per_icon <= words.size <= max_words

// An icon's artist, and enough others to decide it at every size.
pub fn Game.players_needed(self) -> Int {
  panels = if @has_fresh_eyes { sizes_left(@first_side) } else { 1 }
  @guesses_needed * panels + 1
}

pub const max_players = 40

// Anyone can create an account, and a game stays in memory until it's deleted.
pub const max_hosted_games = 500

// Every player guesses, and a designer draws as well.
pub data Player { joined: Moment, is_designer: Bool }
