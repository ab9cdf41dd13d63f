// Where sentences end.
import unicode

const abbreviations: List<Text> = ["cf.", "dr.", "e.g.", "i.e.", "mr.", "mrs.", "ms.", "vs."]

// Returns where each sentence ends, in order. The last ends with the text, and may be empty.
pub fn ends(text: Str) -> List<Size> {
  claim result.last() == text.size

  // No other ends straight after a letter.
  claim every end in result {
    end == text.size or (0 < end <= text.size and text[end - 1] is not 'A'..='Z')
  }

  var found = List<Size>(), word_start = 0
  for (at, c) in unicode.char_indices(text) {
    next = at + c.utf8_size()
    follows_last_word = c.is_space() and is_last_word(text[word_start..at], text[at..])
    if c is '\n' | '。' | '！' | '？' or follows_last_word { found.push(next) }
    if c.is_space() { word_start = next }
  }

  found.push(text.size)
  found
}

fn is_last_word(word: Str, rest: Str) -> Bool {
  bare = unicode.trim_where(word, c => c is '"' | '\'' | '(' | ')' | '“' | '”' | '‘' | '’')
  if bare.ends_with("!") or bare.ends_with("?") { return true }
  bare.ends_with(".") and not ends_in_abbreviation(bare) and not runs_on(rest)
}

// One may follow punctuation, as in "notes—e.g.", but the end of "items." or "aka.ms." isn't one.
fn ends_in_abbreviation(word: Str) -> Bool {
  (_, last) =
    unicode.split_suffix_where(word, c => c == '.' or not unicode.is_punctuation_or_symbol(c))
  abbreviations.has(last.lower_ascii())
}

// Returns whether the next word on this line begins with a lower-case letter or a digit.
fn runs_on(rest: Str) -> Bool {
  (_, word) = unicode.split_prefix_where(rest, c => c.is_space() and c != '\n')
  (_, bare) = unicode.split_prefix_where(word, c => is_quotation_mark(c) or is_round_bracket(c))
  (first, _) = bare.decode_char(0) else return false
  first.is_digit() or unicode.category(first) is :lowercase_letter
}

// These have Unicode's property Quotation_Mark. One that closes in English may open elsewhere.
fn is_quotation_mark(c: Char) -> Bool {
  match c {
    '"' | '\'' | '«' | '»' | '‹' | '›' | '\u{2018}'..='\u{201f}' | '\u{2e42}' => true
    '「'..='』' | '\u{301d}'..='\u{301f}' | '﹁'..='﹄' | '\u{ff02}' | '＇' | '｢' | '｣' => true
    else => false
  }
}

fn is_round_bracket(c: Char) -> Bool { c is '(' | ')' | '（' | '）' }

expect ends("") == [0] and ends("a. B? c! d") == [3, 6, 9, 10]
expect ends(`"Go." Dr. No (e.g. 2.5) left.`) == [6, 29]
