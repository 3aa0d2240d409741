// A black and white picture on a square grid, and how it shrinks. The server shrinks the icons, and
// the page uses the same code to show an artist what's coming.

// How many squares there are along each side. An icon shrinks through these sizes in turn.
pub type Side = Int where it is 20 | 16 | 12 | 10 | 8, "Choose one of the sizes that are offered."

pub table next_side(side: Side) -> Side? {
  20   => 16
  16   => 12
  12   => 10
  10   => 8
  else => none
}

// How many sizes an icon has to be judged at, from this one on.
pub table sizes_left(side: Side) -> Int {
  20   => 5
  16   => 4
  12   => 3
  10   => 2
  else => 1
}

// Every size from `first` down to the smallest.
pub fn sides_from(first: Side) -> List<Side> {
  var sides: List<Side> = [first], side = first
  while next_side(side) is some(smaller) {
    sides.push(smaller)
    side = smaller
  }

  sides
}

// The squares go row by row from the top left, and a black one is true.
pub data Picture { side: Side, squares: List<Bool> } where squares.size == side * side

// A picture is sent and saved as one hex digit for every four squares. Each guess sends every icon
// to every player again, and as lists of true and false, 40 icons came to over 200 KB.
pub Picture is StandIn {
  is_lossless = true
  rejection = "isn't a picture of one of the game's sizes"

  fn stand_in(self) -> Text {
    var digits = ""
    for four in @squares.chunks(4) {
      var value = 0
      for is_black in four {
        value = 2 * value + if is_black { 1 } else { 0 }
      }

      digits.add(value.hex(1))
    }

    digits
  }

  fn from_stand_in(take digits: Text) -> Picture? {
    side = try sides_from(20).first_where(it => it * it == 4 * digits.size)
    var squares = List<Bool>()
    for digit in digits.bytes {
      value = try digit.to_digit(16)
      for bit in [8, 4, 2, 1] { squares.push((value & bit) != 0) }
    }

    Picture { side, squares }
  }
}

pub fn Picture.blank(side: Side) -> Picture {
  Picture { side, squares: List.filled(side * side, false) }
}

// Reads a picture that's written in the source, with # for black and . for white.
pub fn Picture.from_art(side: Side, art: Str) -> Picture {
  require art.bytes.count(byte => byte is '#' | '.') == side * side

  Picture { side, squares: art.bytes.filter(byte => byte is '#' | '.').map(byte => byte == '#') }
}

pub fn Picture.is_blank(self) -> Bool { not @squares.has(true) }

pub fn Picture.is_black(self, column: Int, row: Int) -> Bool { @squares[row * @side + column] }

// The square that's this far from `at`, or the nearest to it that's on the grid.
pub fn moved(side: Side, at: Int, across: Int, down: Int) -> Int {
  (at / side + down).clamp(0, side - 1) * side + (at % side + across).clamp(0, side - 1)
}

// How many of the squares aren't as they are in `original`.
pub fn Picture.changes_from(self, original: Picture) -> Int {
  claim result
    == range_list(0, @squares.size).count(at => original.squares.get(at) != @squares.get(at))

  var changes = 0
  for at, square in @squares {
    if original.squares.get(at) != square { changes += 1 }
  }

  changes
}

// While retouching, at most `changes` squares may differ from `original`.
pub data Allowance { original: Picture, changes: Int }

pub fn Allowance.permits(self, picture: Picture) -> Bool {
  picture.changes_from(@original) <= @changes
}

// Lays a grid of `side` squares over the picture, and blackens those that are at least half ink.
// That alone would lose thin lines and small holes, so each square's ink is first pushed twice as
// far from the average around it.
pub fn Picture.shrunk_to(self, side: Side) -> Picture {
  claim result.side == side

  area = @side * @side
  inks = List.filled_by(side * side, at => @ink_under(side, at % side, at / side))
  squares = List.filled_by(side * side, at => {
    ninths = 2 * 9 * inks[at] - block_around(side, at).sum(near => inks[near])
    2 * ninths >= 9 * area
  })

  Picture { side, squares }
}

// A square and the eight that touch it. At the grid's edge, some are repeated.
fn block_around(side: Side, at: Int) -> List<Int> {
  List.filled_by(9, cell => moved(side, at, cell % 3 - 1, cell / 3 - 1))
}

// Lengths are scaled so that both grids fall on whole numbers. An old square is then `side` long,
// and a new one is `@side` long.
fn Picture.ink_under(self, side: Side, column: Int, row: Int) -> Int {
  var ink = 0
  for old_row in row * @side / side..((row + 1) * @side).ceil_div(side) {
    height = overlap(old_row, side, row, @side)
    for old_column in column * @side / side..((column + 1) * @side).ceil_div(side) {
      if @is_black(old_column, old_row) { ink += height * overlap(old_column, side, column, @side) }
    }
  }

  ink
}

// The length that an old square and a new one have in common, along one axis.
fn overlap(old_index: Int, old_length: Int, new_index: Int, new_length: Int) -> Int {
  start = max(old_index * old_length, new_index * new_length)
  end = min((old_index + 1) * old_length, (new_index + 1) * new_length)
  end - start
}
