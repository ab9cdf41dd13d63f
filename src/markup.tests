fn described(text: Str) -> List<Text> {
  references(text).map(it => "{it.kind.name} {it.title_key}#{it.paragraph else ""}")
}

expect described("See [[Plan]], [[plan#Goal]] and ![[Plan # goal]].")
  == ["link plan#", "link plan#goal", "embed plan#goal"]

expect described("Wow![[Plan]]") == ["link plan#"]
expect described("[[[Plan]]] [[open [[Big\n  plan]]") == ["link plan#", "link big plan#"]

test "what isn't a whole reference is plain text" {
  text = each("", "[[", "[[]]", "[[ ]]", "[[a]", "[a]]", "[[a] ]", "[[a#]]", "[[#a]]", "[[a#b c]]")
  expect references(text).is_empty()
}

expect described("![[{"𝄞".repeat(200)}#{"a".repeat(60)}]]").size == 1

const id = "00000000000001af"

expect references("![[a@b#goal@{id}]] ![[ a # Goal @ {id} ]] ![[a#b]]").map(it => it.version)
  == [some(0x1af), some(0x1af), none]

expect described("![[{"𝄞".repeat(200)}#{"a".repeat(60)}@{id}]]").size == 1
expect described("![[a@{id}]]") == ["link a@{id}#"]

test "a quote is plain text without its !, its name or a well-formed id" {
  expect references(each("[[a#b@{id}]]", "! [[a#b@{id}]]", "![[a#@{id}]]")).is_empty()
  malformed: Text = each("", "2", "{id}0", "{id}@", id.upper_ascii(), id.replace("a", "g"))
  expect references("![[a#b@{malformed}]]").is_empty()
}

test "any title can be linked to" (title: Title) {
  expect described("[[{title}]]") == ["link {titles.key(title)}#"]
}

table Token | text: Str {
  open      | "[["
  close     | "]]"
  single    | "["
  bang      | "!"
  hash      | "#"
  letter    | "a"
  accent    | "é"
  space     | " "
  embed     | "![[a#b]]"
  version   | "@00000000000001af"
  quote     | "![[a#b@00000000000001af]]"
}

test "references are in order, and each reads the same on its own" (tokens: List<Token>) {
  text = tokens.map(token => token.text).join("")
  found = references(text)
  expect found.count(it => it.kind is :embed) >= tokens.count(token => token is :embed | :quote)
  var done = 0
  for it in found {
    expect done <= it.start
    alone = Reference { ..it, start: 0, end: it.end - it.start }
    expect references(text[it.start..it.end]) == [alone]
    done = it.end
  }
}

fn around(text: Str) -> List<Text> { references(text).map(it => copy sentence_around(text, it)) }

expect around("First. I doubt [[Plan]] works! Last.") == ["I doubt [[Plan]] works!"]
expect around("Done. [[A]] is next. ![[B#c]]") == ["[[A]] is next.", "![[B#c]]"]
expect around("Read [[Why? Dr. No.]] today. Then rest.") == ["Read [[Why? Dr. No.]] today."]
expect around("Hi. It's 2.5 times [[A]], e.g. in May.") == ["It's 2.5 times [[A]], e.g. in May."]
expect around("- milk\n- see [[Big\nplan]]\n- tea") == ["- see [[Big\nplan]]"]
expect around("はい。[[計画]]を見て。またね。") == ["[[計画]]を見て。"]

test "a reference's sentence is one piece of its text, and holds all of it" (
  before: Text,
  title: Title,
  after: Text,
) {
  text = "{before}[[{title}]]{after}"
  for it in references(text) {
    sentence = sentence_around(text, it)
    expect text.contains(sentence) and sentence.contains(text[it.start..it.end])
  }
}

// The parts of a word, each marked by hand with what README.md says of it. So the tests below know
// where a text's sentences end without parsing it.
table Opening | text: Str {
  nothing     | ""
  quote       | "\""
  bracket     | "("
  several     | "(“‘"
}

// A small stem begins with a lower-case letter or 0 to 9. A known one is a listed abbreviation.
table Stem     | text: Str           | is_small: Bool | is_known: Bool | is_reference: Bool {
  lower        | "etc"               | true           | false          | false
  accented     | "éd"                | true           | false          | false
  cyrillic     | "см"                | true           | false          | false
  digit        | "5"                 | true           | false          | false
  for_example  | "e.g"               | true           | true           | false
  doctor       | "Dr"                | false          | true           | false
  initials     | "U.S"               | false          | false          | false
  greek        | "Ωμ"                | false          | false          | false
  caseless     | "計画"              | false          | false          | false
  arabic_digit | "٥"                 | false          | false          | false
  circled      | "ⓐ"                 | false          | false          | false
  bracketed    | "[sic]"             | false          | false          | false
  link         | "[[plan]]"          | false          | false          | true
  long_link    | "[[5. Why? a.\nb]]" | false          | false          | true
  embed        | "![[plan#goal]]"    | false          | false          | true
}

table Ending  | text: Str | is_full_stop: Bool | always_ends: Bool {
  nothing     | ""        | false              | false
  comma       | ".,"      | false              | false
  stop        | "."       | true               | false
  quoted_stop | ".”)"     | true               | false
  question    | ".?"      | false              | true
  exclamation | "!\""     | false              | true
  wide_stop   | "。"      | false              | true
}

table Gap     | text: Str   | breaks_line: Bool {
  space       | " "         | false
  spaces      | "\u{a0}\t " | false
  line        | "\n"        | true
  padded_line | " \r\n "    | true
}

data Word { opening: Opening = :nothing, stem: Stem, ending: Ending = :nothing, gap: Gap = :space }

fn Word.written(self) -> Text { "{@opening.text}{@stem.text}{@ending.text}{@gap.text}" }

fn Word.ends_sentence_before(self, next: Word) -> Bool {
  if @gap.breaks_line or @ending.always_ends { return true }
  @ending.is_full_stop and not @stem.is_known and not next.stem.is_small
}

fn expect_whole_sentences(words: [Word]) {
  var expected = List<Text>(), start = 0
  for i, word in words {
    if words.get(i + 1) is some(next) and not word.ends_sentence_before(next) { continue }

    sentence = words[start..i + 1]
    written = sentence.map(it => it.written()).join("")
    for it in sentence {
      if it.stem.is_reference { expected.push(unicode.trim(written)) }
    }

    start = i + 1
  }

  expect around(words.map(it => it.written()).join("")) == expected
}

test "each reference is shown with its whole sentence, and no more" (words: List<Word>) {
  expect_whole_sentences(words)
}

test "whether a sentence ends between two words, for each way that they can meet" {
  link = Word { stem: :link }
  (stem, ending, gap) = (each(Stem.initials, :doctor, :link), each(Ending.all), each(Gap.all))
  for opening in Opening.all {
    for next in Stem.all {
      expect_whole_sentences([link, Word { stem, ending, gap }, Word { opening, stem: next }, link])
    }
  }
}

test "any language's quotation marks may open the word after a full stop" {
  ranges = unicode.property_ranges("Quotation_Mark") else panic("Unicode has that property")
  for range in ranges.chunks(2) {
    for code in range[0]..=range[1] {
      mark = Char.of(u32(code)) else panic("a quotation mark is a character")
      expect around("Etc. {mark}in [[A]]") == ["Etc. {mark}in [[A]]"]
      expect around("Etc. {mark}In [[A]]") == ["{mark}In [[A]]"]
    }
  }
}

test "a known abbreviation is found after any punctuation, and not at the end of a longer word" {
  abbreviation = each("cf.", "Dr.", "e.g.", "I.E.", "Mr.", "Mrs.", "ms.", "vs.")
  for code in 0x21..0x3100 {
    c = Char.of(u32(code)) else panic("it's below the surrogates")
    sentence = "x{c}{abbreviation} [[A]]"
    match unicode.category(c).label[0] {
      'L' | 'M' | 'N' => expect around(sentence) == ["[[A]]"]
      'P' | 'S' if c != '.' => expect around(sentence)[0].ends_with("{abbreviation} [[A]]")
      else => {}
    }
  }
}

expect around("See aka.ms. [[A]]") == ["[[A]]"]

expect around("Etc. （in [[A]]）") == ["Etc. （in [[A]]）"]

// A mark that stands alone is a word of its own, and doesn't open the next.
expect around("Etc. « in [[A]] »") == ["« in [[A]] »"]
