// What the drawing tools do to a picture. A square is known by its position in `Picture.squares`.
import ../../share/picture { Allowance, moved, Picture, Side }

// The squares along a straight line, so that a quick stroke leaves no gaps.
pub fn line(side: Side, from: Int, to: Int) -> List<Int> {
  (across, down) = (to % side - from % side, to / side - from / side)
  steps = max(across.abs(), down.abs())
  if steps == 0 { return [from] }
  List.filled_by(steps + 1, step => {
    from + divide_to_nearest(down * step, steps) * side + divide_to_nearest(across * step, steps)
  })
}

fn divide_to_nearest(number: Int, divisor: Int) -> Int {
  (2 * number + divisor).floor_div(2 * divisor)
}

// The squares of one color that are joined to `start` by their edges.
pub fn region(picture: Picture, start: Int) -> List<Int> {
  var found: List<Int> = [start], waiting: List<Int> = [start]
  while waiting.pop() is some(at) {
    for (across, down) in [(-1, 0), (1, 0), (0, -1), (0, 1)] {
      next = moved(picture.side, at, across, down)
      if picture.squares[next] == picture.squares[start] and not found.has(next) {
        found.push(next)
        waiting.push(next)
      }
    }
  }

  found
}

// Each square, followed by its reflection from left to right.
pub fn mirrored(side: Side, squares: [Int]) -> List<Int> {
  squares.flat_map(at => [at, at / side * side + (side - 1 - at % side)])
}

// Colors as many of the squares as the allowance permits. Returns false if it had to leave any out.
pub fn paint(edit picture: Picture, squares: [Int], is_black: Bool, allowance: Allowance?) -> Bool {
  var is_whole = true
  for at in squares {
    was_black = replace(edit picture.squares[at], is_black)
    if allowance is some(limit) and not limit.permits(picture) {
      picture.squares[at] = was_black
      is_whole = false
    }
  }

  is_whole
}
