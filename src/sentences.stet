// Where sentences end.
import unicode

const abbreviations: List<Text> = ["cf.", "dr.", "e.g.", "i.e.", "mr.", "mrs.", "ms.", "vs."]

// Returns where each sentence ends, in order. The last ends with the text, and may be empty.
pub fn ends(text: Str) -> List<Size> {
  var found = List<Size>(), word_start = 0
  for (at, c) in unicode.char_indices(text) {
    next = at + c.utf8_size()
    if c is '\n' | '。' | '！' | '？' or (c.is_space() and is_last_word(text[word_start..at])) {
      found.push(next)
    }

    if c.is_space() { word_start = next }
  }

  found.push(text.size)
  found
}

fn is_last_word(word: Str) -> Bool {
  bare = unicode.trim_where(word, c => c is '"' | '\'' | '(' | ')' | '“' | '”' | '‘' | '’')
  [".", "!", "?"].any(mark => bare.ends_with(mark)) and not abbreviations.has(bare.lower_ascii())
}

expect ends("") == [0] and ends("a. b? c! d") == [3, 6, 9, 10]
expect ends(`"Go." Dr. No (e.g. 2.5) left.`) == [6, 29]
