type WordCount = Int where 4 <= it <= 40

fn numbered(count: Size) -> List<Word> { List.filled_by(count, at => Word("word {at}")) }

test "each icon has a word of its own, among four labels" (size: WordCount, icons: u8, seed: u32) {
  count = 1 + Int(icons) % size
  hands = deal(numbered(size), count, "secret {seed}")
  expect Set.of(hands.map(hand => hand.answer)).size == count
  for hand in hands {
    expect Set.of(hand.labels).size == 4 and hand.labels.has(hand.answer)
    expect hand.labels == hand.labels.sorted()
  }

  if size >= 4 * count {
    expect Set.of(hands.flat_map(hand => hand.labels)).size == 4 * count
  }
}

test "the answer is as likely to be any of the labels" {
  words = numbered(each(6, 12))
  var counts = [0, 0, 0, 0]
  for seed in 0..800 {
    hand = copy deal(words, 3, "secret {seed}")[0]
    counts[hand.labels.find(hand.answer) else panic("it's a label")] += 1
  }

  expect counts.all(count => 160 <= count <= 240)
}

// With as many words as icons, every word is some icon's answer.
test "no word is given away by being a label on only one icon" {
  words = numbered(24)
  for seed in 0..10 {
    labels = deal(words, 24, "secret {seed}").flat_map(hand => hand.labels)
    expect words.filter(word => labels.count(label => label == word) == 1) == []
  }
}

test "trading two words gives the labels of a deal in which they had changed places" (
  size: WordCount,
  icons: u8,
  places: (u8, u8),
  seed: u32,
) {
  (words, count) = (numbered(size), 1 + Int(icons) % size)
  (one, other) = (Int(places.0) % size, Int(places.1) % size)
  var reordered = copy words
  reordered.swap(one, other)
  hands = deal(words, count, "secret {seed}")
  expect hands.map(hand => traded(hand.labels, words[one], words[other]))
    == deal(reordered, count, "secret {seed}").map(hand => hand.labels)
}

// ## What a judge can work out from all of the icons' labels

// Finds this icon a word, moving other icons to another of their labels to free one if need be.
fn find_word(
  choices: [List<Word>],
  at: Int,
  edit icon_of: Map<Word, Int>,
  edit tried: Set<Word>,
) -> Bool {
  for word in choices[at] {
    if tried.has(word) { continue }
    tried.add(word)
    holder = copy icon_of.get(word)
    if holder is some(other) and not find_word(choices, other, edit icon_of, edit tried) {
      continue
    }

    icon_of[word] = at
    return true
  }

  false
}

// Whether every icon can have a different word, from among its own choices.
fn can_be_dealt(choices: [List<Word>]) -> Bool {
  var icon_of = Map<Word, Int>()
  for at in 0..choices.size {
    var tried = Set<Word>()
    if not find_word(choices, at, edit icon_of, edit tried) { return false }
  }

  true
}

expect can_be_dealt([["a", "b"], ["a"]]) and not can_be_dealt([["a", "b"], ["a"], ["b"]])

type SpareWords = Int where 0 <= it <= 36

test "no label can be ruled out from the labels alone" (
  size: WordCount,
  spare: SpareWords,
  seed: u32,
) {
  count = max(1, size - spare)
  labels = deal(numbered(size), count, "secret {seed}").map(hand => hand.labels)
  for at in 0..count {
    for label in labels[at] {
      var choices = copy labels
      choices[at] = [label]
      expect can_be_dealt(choices)
    }
  }
}

test "however many icons a label is on, it's the answer one time in four" {
  (size, count) = each((5, 3), (6, 6), (12, 12), (24, 8), (24, 20), (39, 10))
  var seen = List.filled(count + 1, 0), right = List.filled(count + 1, 0)
  for seed in 0..400 {
    hands = deal(numbered(size), count, "secret {seed}")
    for hand in hands {
      for label in hand.labels {
        icons = hands.count(other => other.labels.has(label))
        seen[icons] += 1
        if label == hand.answer { right[icons] += 1 }
      }
    }
  }

  for icons, total in seen {
    if total >= 1000 { expect 22 <= 100 * right[icons] / total < 28 }
  }
}
