// An icon, as it's saved. Its word is kept apart, in `State.answers`.
import ../share/picture { Allowance, next_side, Picture }
import ../share/revision { Revision }
import ../share/words { Word }
import ./game { Game }

pub type Status =
  | in_play
  | eliminated
  | champion  // It was recognized at the smallest size.
  | undrawn   // Its grid was still blank when the guessing began.

pub data Icon {
  artist_id: Text,

  // These stay the same at every size. If they changed, the one that stayed would be the answer.
  labels: List<Word>,
  picture: Picture,
  larger: List<Picture> = [],    // as it was judged at each earlier size, from the first
  allowance: Allowance? = none,  // There's none until it first shrinks.
  sized_in_round: Int = 1,       // the round in which it came to its present size
  status: Status = :in_play,
  is_ready: Bool = false,  // whether its artist has said that they're done with this size
  revision: Revision = Revision {},
}

// Whether its artist may change it now. One that's waiting for more guesses has to stay as its
// first guessers saw it.
pub fn Icon.is_open(self, game: Game) -> Bool {
  @status is :in_play and @sized_in_round == game.round and game.phase is :drawing | :retouching
}

pub fn Icon.is_in_first_drawing(self, game: Game) -> Bool {
  @is_open(game) and game.phase is :drawing and @allowance is none
}

pub fn Icon.pictures(self) -> List<Picture> { @larger + [@picture] }

// How many sizes it has been recognized at.
pub fn Icon.sizes_passed(self) -> Int {
  @larger.size + if @status is :champion { 1 } else { 0 }
}

// What becomes of an icon that has had enough guesses, of which most were right. `next` is the game
// as the next round begins.
pub fn Icon.advanced(self, next: Game) -> Icon {
  side = next_side(@picture.side) else return Icon { ..self, status: :champion }
  picture = @picture.shrunk_to(side)
  Icon {
    ..self,
    picture,
    larger: @pictures(),
    allowance: Allowance { original: picture, changes: next.retouch_limit },
    sized_in_round: next.round,
    is_ready: false,
  }
}

pub data Guess { label: Word, round: Int }
