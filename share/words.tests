import random

const plain: List<Text> = [
  "owl", "owls", "ice cream", "icecream", "éclair", "eclair", "猫", "a b c",
]

const spaces: List<Text> = [" ", "  ", "\t", "\u{a0}", "\u{2009}", "\u{3000}"]
const unseen: List<Text> = ["\u{ad}", "\u{200b}", "\u{200d}", "\u{200e}", "\u{2060}", "\u{fe0f}"]

// Another way to type the word, which a player would read as the same one.
fn disguised(edit rng: random.Rng, word: Str) -> Text {
  var text = ""
  for letter in unicode.nfd(" {word} ").chars {
    if rng.chance(0.3) { text.add(unseen[rng.below(unseen.size)]) }
    if letter == ' ' {
      text.add(spaces[rng.below(spaces.size)])
    } else {
      text.push_char(if rng.chance(0.3) { unicode.upper_char(letter) } else { letter })
    }
  }

  text
}

test "each word that reads differently is kept, once, and a blank isn't" (seed: u32) {
  var rng = random.new(seed), typed = copy plain
  for word in plain + [Text("")] { typed.push(disguised(edit rng, word)) }
  expect split_words(typed.join(",")) == plain
}
