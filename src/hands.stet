// Chooses each icon's word and labels, so that the labels give no hint of which is the word.
import sha256
import unicode
import ../share/words { labels_per_icon, Word }

pub data Hand { answer: Word, labels: List<Word> }

pub fn must_share_labels(word_count: Size, icon_count: Size) -> Bool {
  word_count < icon_count * labels_per_icon
}

// The fewest words to add so that no labels are shared, or none if they aren't.
pub fn words_to_add(word_count: Size, icon_count: Size) -> Int? {
  claim (result is not none) == must_share_labels(word_count, icon_count)
  claim if result is some(more) { more >= 1 and word_count + more == 4 * icon_count }

  if not must_share_labels(word_count, icon_count) { return none }
  icon_count * labels_per_icon - word_count
}

// `secret` has to be random, and long enough that it can't be guessed.
pub fn deal(words: [Word], count: Size, secret: [u8]) -> List<Hand> {
  require count <= words.size and labels_per_icon <= words.size
  require every i in 0..words.size {
    every j in 0..i { words[i] != words[j] }
  }

  claim result.size == count
  claim every hand in result { hand.labels.size == 4 and hand.labels.has(hand.answer) }
  claim every hand in result {
    every label in hand.labels { words.has(label) }
  }

  claim every i in 0..count {
    every j in 0..count { i == j or result[i].answer != result[j].answer }
  }

  // With four words for each icon, showing one's word rules out no label on another.
  claim if words.size >= 4 * count {
    every i in 0..count {
      every j in 0..count { i == j or not result[j].labels.has(result[i].answer) }
    }
  }

  decks = if must_share_labels(words.size, count) {
    whole_decks(words, secret)
  } else {
    split_deck(words, count, secret)
  }

  // An icon takes a label from each deck, and any deck could hold the answers. Which one does is
  // chosen last, so nothing about the labels can point to it.
  answers = decks[Int(sha256.hmac(secret, "answers").to_send()[0]) % labels_per_icon]
  List.filled_by(count, at => {
    labels = decks.map(deck => copy deck[at])
    Hand { answer: answers[at], labels: alphabetical(labels) }
  })
}

// An icon's labels once two words have traded places. Doing that on every icon gives just what the
// deal would have, had the two changed places in the list, so the labels still give no hint.
pub fn traded(labels: [Word], one: Word, other: Word) -> List<Word> {
  claim result.size == labels.size
  claim if labels.has(one) { result.has(other) }
  claim every label in labels { label == one or label == other or result.has(label) }

  alphabetical(labels.map(label => {
    if label == one { copy other } else if label == other { copy one } else { copy label }
  }))
}

fn alphabetical(labels: [Word]) -> List<Word> { labels.sorted_by(label => unicode.lower(label)) }

// Decks of `count` words, with no word in two of them.
fn split_deck(words: [Word], count: Size, secret: [u8]) -> List<List<Word>> {
  deck = shuffled(words, secret, "deck")
  List.filled_by(labels_per_icon, part => List.filled_by(count, at => copy deck[part * count + at]))
}

// Shuffles of all the words, of which no two have the same word in the same place. A further one
// always exists, as a Latin rectangle can always be extended, and takes about 20 tries to find.
fn whole_decks(words: [Word], secret: [u8]) -> List<List<Word>> {
  var decks = List<List<Word>>(), tries = 0
  while decks.size < labels_per_icon {
    invariant decks.size <= labels_per_icon
    invariant every deck in decks { is_shuffle(deck, words) }

    tries += 1
    next = shuffled(words, secret, "deck {tries}")
    if not decks.any(deck => clashes(deck, next)) { decks.push(next) }
  }

  decks
}

spec fn is_shuffle(deck: [Word], words: [Word]) -> Bool {
  deck.size == words.size
    and deck.all(word => words.has(word))
    and (deck.all_distinct(word => word) or not words.all_distinct(word => word))
}

fn clashes(deck: [Word], other: [Word]) -> Bool {
  for at, word in deck {
    if word == other[at] { return true }
  }

  false
}

// Sorts by a keyed hash, since players see part of the result, and the library's fast generator can
// be predicted from its output. Each `purpose` gives an unrelated order.
pub fn shuffled<T: Copy + Key>(items: [T], secret: [u8], purpose: Str) -> List<T> {
  claim result.size == items.size
  claim every item in result { items.has(item) }
  claim if items.all_distinct(item => item) { result.all_distinct(item => item) }

  ranks = List.filled_by(items.size, at => (sha256.hmac(secret, "{purpose}/{at}").to_send(), at))
  ranks.sorted().map(((_, at)) => copy items[at])
}
