// What has become of each icon, and what it was mistaken for.
import ../share/picture { Picture, Side }
import ../share/words { Word }
import ./access { Judging, Seat }
import ./account
import ./icon { Icon, Status }
import ./state { State }

pub data Mistake { key label: Text, count: Int }

// How an icon fared at one size. The commonest mistake comes first.
pub data Stage { picture: Picture, guesses: Int, right: Int, mistakes: List<Mistake> }

pub data Story {
  key number: Int,
  is_mine: Bool,
  status: Status,
  has_just_shrunk: Bool,
  side: Side,
  guess_count: Int,  // at that size

  // These have only what the player may be shown.
  picture: Picture?,
  word: Word?,
  artist: Text?,
  stages: List<Stage>,
}

// The icons that have got furthest come first.
pub fn stories(db: State, seat: Seat) -> List<Story> {
  if seat.game.phase is :drawing { return [] }
  var icons = access.icons(db, seat)
  icons.sort_by(((_, icon)) => (-icon.sizes_passed(), Int(icon.status)))
  icons.map(((number, icon)) => story(db, seat, number, icon))
}

fn story(db: State, seat: Seat, number: Int, icon: Icon) -> Story {
  is_open = icon.is_open(seat.game)
  is_over = icon.status is not :in_play or seat.game.phase is :finished
  word = access.answer(db, seat, number)

  // If others could watch a retouch, its artist could spell out the word a letter at a time.
  picture = if is_open and icon.allowance is some(limit) { limit.original } else { icon.picture }
  Story {
    number,
    is_mine: icon.artist_id == seat.user_id,
    status: icon.status,
    has_just_shrunk: is_open,
    side: icon.picture.side,
    guess_count: access.guess_count(db, seat, number, icon.picture.side),
    picture: if access.may_see(db, seat, number, icon) { picture } else { none },
    word,
    artist: if is_over { account.name_of(db, icon.artist_id) } else { none },
    stages: stages(word, access.settled_picks(db, seat, number)),
  }
}

fn stages(word: Word?, judgings: [Judging]) -> List<Stage> {
  shown = word else return []
  judgings.map(judging => stage(shown, judging))
}

fn stage(word: Word, judging: Judging) -> Stage {
  Judging { picture, picks } = judging
  var counts = Map<Text, Int>()
  for (_, label) in picks { counts.get_or_insert(label, 0) += 1 }

  right = counts.swap_remove(word) else 0
  var mistakes = counts.map((label, count) => Mistake { label, count })
  mistakes.sort_by(mistake => (-mistake.count, mistake.label[..]))
  Stage { picture, guesses: picks.size, right, mistakes }
}
