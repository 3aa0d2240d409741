// Chooses each icon's word and labels, so that the labels give no hint of which is the word.
import sha256
import unicode
import ../share/words { labels_per_icon, Word }

pub data Hand { answer: Word, labels: List<Word> }

pub fn must_share_labels(word_count: Size, icon_count: Size) -> Bool {
  word_count < icon_count * labels_per_icon
}

// `secret` has to be random, and long enough that it can't be guessed.
pub fn deal(words: [Word], count: Size, secret: [u8]) -> List<Hand> {
  require count <= words.size and labels_per_icon <= words.size
  require every i in 0..words.size {
    every j in 0..i { words[i] != words[j] }
  }

  claim result.size == count
  claim every hand in result { hand.labels.has(hand.answer) }
  claim every hand in result {
    every label in hand.labels { words.has(label) }
  }

  claim every i in 0..count {
    every j in 0..count { i == j or result[i].answer != result[j].answer }
  }

  // With four words for each icon, showing one's word rules out no label on another.
  claim if words.size >= 4 * count {
    every i in 0..count {
      every j in 0..count { i == j or not result[j].labels.has(result[i].answer) }
    }
  }

  deck = shuffled(words, secret, "deck")
  List.filled_by(count, at => {
    labels = [copy deck[at]] + decoys(deck, count, at, secret)
    Hand { answer: deck[at], labels: labels.sorted_by(label => unicode.lower(label)) }
  })
}

// The first `count` words of the deck are the answers. If there aren't enough spare words to go
// round, any word may be a decoy. Reusing only the spare ones would mark every repeated label as
// wrong.
fn decoys(deck: [Word], count: Size, at: Int, secret: [u8]) -> List<Word> {
  wanted = labels_per_icon - 1
  if not must_share_labels(deck.size, count) { return deck[count + at * wanted..][..wanted] }
  var others = shuffled(deck.filter(word => word != deck[at]), secret, "decoys {at}")
  others.truncate(wanted)
  others
}

// Sorts by a keyed hash, since players see part of the result, and the library's fast generator can
// be predicted from its output. Each `purpose` gives an unrelated order.
pub fn shuffled<T: Copy + Key>(items: [T], secret: [u8], purpose: Str) -> List<T> {
  claim result.size == items.size
  claim every item in result { items.has(item) }
  claim if items.all_distinct(item => item) { result.all_distinct(item => item) }

  ranks = List.filled_by(items.size, at => (sha256.hmac(secret, "{purpose}/{at}").to_send(), at))
  ranks.sorted().map(((_, at)) => copy items[at])
}
