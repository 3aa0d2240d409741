// A game's word list. The page counts the words as they're typed, just as the server will.
import unicode

// How many labels a guesser chooses from, and so the fewest words that a game can have.
pub const labels_per_icon = 4
pub const max_words = 200
pub const max_word_length = 30

pub type Word = Text where 1 <= it.char_count() <= max_word_length

// Splits at commas and line breaks. A word that's repeated, even in other capitals, counts once,
// since two labels that read the same would make a right guess a matter of luck.
pub fn split_words(text: Str) -> List<Text> {
  claim result.all_distinct(word => word)

  var words = List<Text>(), seen = Set<Text>()
  for line in text.replace(",", "\n").lines() {
    invariant every kept in words { seen.has(reading(kept)) }

    word = unicode.words(line).join(" ")
    key = reading(word)
    if key.is_empty() or seen.has(key) { continue }
    seen.add(key)
    words.push(word)
  }

  words
}

// A label keeps the characters that don't show, since some of them join letters or emoji.
fn reading(word: Str) -> Text {
  var shown = ""
  for letter in word.chars {
    if not unicode.is_default_ignorable(letter) { shown.push_char(letter) }
  }

  unicode.name_key(unicode.words(shown).join(" "))
}

expect split_words("kite, ice cream\r\n\n  owl ,") == ["kite", "ice cream", "owl"]
expect split_words("Éclair, éclair, ice  cream, Ice cream") == ["Éclair", "ice cream"]
expect split_words(" , \n").is_empty()

// Text that's pasted from a web page may have a no-break space, or characters that don't show.
expect split_words("ice cream, ice\u{a0}cream, owl, owl\u{200b}, \u{200e}") == ["ice cream", "owl"]
