type WordCount = Int where 4 <= it <= 40

fn numbered(count: Size) -> List<Word> { List.filled_by(count, at => Word("word {at}")) }

test "each icon has a word of its own, among four labels" (size: WordCount, icons: u8, seed: u32) {
  count = 1 + Int(icons) % size
  hands = deal(numbered(size), count, "secret {seed}")
  expect Set.of(hands.map(hand => hand.answer)).size == count
  for hand in hands {
    expect Set.of(hand.labels).size == 4 and hand.labels.has(hand.answer)
    expect hand.labels == hand.labels.sorted()
  }

  if size >= 4 * count {
    expect Set.of(hands.flat_map(hand => hand.labels)).size == 4 * count
  }
}

test "the answer is as likely to be any of the labels" {
  words = numbered(each(6, 12))
  var counts = [0, 0, 0, 0]
  for seed in 0..800 {
    hand = copy deal(words, 3, "secret {seed}")[0]
    counts[hand.labels.find(hand.answer) else panic("it's a label")] += 1
  }

  expect counts.all(count => 160 <= count <= 240)
}

// With as many words as icons, every word is some icon's answer.
test "no word is given away by being a label on only one icon" {
  words = numbered(24)
  for seed in 0..10 {
    labels = deal(words, 24, "secret {seed}").flat_map(hand => hand.labels)
    expect words.filter(word => labels.count(label => label == word) == 1) == []
  }
}
