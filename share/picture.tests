import random

fn speckled(side: Side, seed: u32) -> Picture {
  var rng = random.new(seed)
  Picture { side, squares: List.filled_by(side * side, _ => rng.chance(0.4)) }
}

// Blows the picture up until both grids fit it exactly, and counts the dots in each new square.
fn shrunk_slowly(picture: Picture, side: Side) -> Picture {
  var dots = List.filled(side * side, 0)
  for y in 0..picture.side * side {
    for x in 0..picture.side * side {
      if picture.is_black(x / side, y / side) {
        dots[y / picture.side * side + x / picture.side] += 1
      }
    }
  }

  var shrunk = Picture.blank(side)
  for row in 0..side {
    for column in 0..side {
      var around = 0
      for y in row - 1..=row + 1 {
        for x in column - 1..=column + 1 {
          around += dots[y.clamp(0, side - 1) * side + x.clamp(0, side - 1)]
        }
      }

      (own, average) = (F64(dots[row * side + column]), F64(around) / 9.0)
      sharpened = average + 2.0 * (own - average)
      shrunk.squares[row * side + column] = sharpened >= F64(picture.side * picture.side) / 2.0
    }
  }

  shrunk
}

expect sides_from(16) == [16, 12, 10, 8]
expect moved(8, 7, 1, 0) == 7 and moved(8, 7, 0, 1) == 15 and moved(8, 8, -1, 0) == 8

test "shrinking agrees with a slow, plain version" (side: Side, seed: u32) {
  smaller = next_side(side) else return
  picture = speckled(side, seed)
  expect picture.shrunk_to(smaller) == shrunk_slowly(picture, smaller)
}

test "a line that's one square wide never vanishes, whether it's black or white" {
  for side in sides_from(20) {
    smaller = next_side(side) else continue
    for line in 0..side {
      upright = Picture { side, squares: List.filled_by(side * side, at => at % side == line) }
      level = Picture { side, squares: List.filled_by(side * side, at => at / side == line) }
      for picture in [upright, level] {
        negative = Picture { side, squares: picture.squares.map(square => not square) }
        expect picture.shrunk_to(smaller).squares.count(square => square) >= smaller
        expect negative.shrunk_to(smaller).squares.count(square => not square) >= smaller
      }
    }
  }
}

test "a letter keeps its shape" {
  letter = """
    #####.....
    #####.....
    #####.....
    #####.....
    #####.....
    ##########
    ##########
    ##########
    ##########
    ##########
    """
  expected = "####....".repeat(4) + "########".repeat(4)
  expect Picture.from_art(10, letter).shrunk_to(8) == Picture.from_art(8, expected)
}

test "a change is counted whether it adds ink or takes it away" (seed: u32) {
  original = speckled(8, seed)
  var changed = copy original
  expect changed.changes_from(original) == 0
  for at in [0, 9, 30, 63] { changed.squares[at] = not changed.squares[at] }
  expect changed.changes_from(original) == 4
}

test "a picture is read back as it was sent" (side: Side, seed: u32) {
  picture = speckled(side, seed)
  expect Picture.from_stand_in(picture.stand_in()) == picture
}

expect Picture.from_art(8, "#..#####".pad_end(64, '.')).stand_in() == "9f00000000000000"
expect Picture.from_stand_in(each("", "9f0000000000000", "9g00000000000000")) is none

expect sides_from(20).all(side => sizes_left(side) == sides_from(side).size)
