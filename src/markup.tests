fn described(text: Str) -> List<Text> {
  references(text).map(it => "{it.kind.name} {it.title_key}#{it.paragraph else ""}")
}

expect described("See [[Plan]], [[plan#Goal]] and ![[Plan # goal]].")
  == ["link plan#", "link plan#goal", "embed plan#goal"]

expect described("Wow![[Plan]]") == ["link plan#"]
expect described("[[[Plan]]] [[open [[Big\n  plan]]") == ["link plan#", "link big plan#"]

test "what isn't a whole reference is plain text" {
  text = each("", "[[", "[[]]", "[[ ]]", "[[a]", "[a]]", "[[a] ]", "[[a#]]", "[[#a]]", "[[a#b c]]")
  expect references(text).is_empty()
}

expect described("![[{"𝄞".repeat(200)}#{"a".repeat(60)}]]").size == 1

test "any title can be linked to" (title: Title) {
  expect described("[[{title}]]") == ["link {titles.key(title)}#"]
}

table Token | text: Str {
  open      | "[["
  close     | "]]"
  single    | "["
  bang      | "!"
  hash      | "#"
  letter    | "a"
  accent    | "é"
  space     | " "
  embed     | "![[a#b]]"
}

test "references are in order, and each reads the same on its own" (tokens: List<Token>) {
  text = tokens.map(token => token.text).join("")
  found = references(text)
  expect found.count(it => it.kind is :embed) >= tokens.count(token => token is :embed)
  var done = 0
  for it in found {
    expect done <= it.start
    alone = Reference { ..it, start: 0, end: it.end - it.start }
    expect references(text[it.start..it.end]) == [alone]
    done = it.end
  }
}

fn around(text: Str) -> List<Text> { references(text).map(it => copy sentence_around(text, it)) }

expect around("First. I doubt [[Plan]] works! Last.") == ["I doubt [[Plan]] works!"]
expect around("Done. [[A]] is next. ![[B#c]]") == ["[[A]] is next.", "![[B#c]]"]
expect around("Read [[Why? Dr. No.]] today. Then rest.") == ["Read [[Why? Dr. No.]] today."]
expect around("Hi. It's 2.5 times [[A]], e.g. in May.") == ["It's 2.5 times [[A]], e.g. in May."]
expect around("- milk\n- see [[Big\nplan]]\n- tea") == ["- see [[Big\nplan]]"]
expect around("はい。[[計画]]を見て。またね。") == ["[[計画]]を見て。"]

test "a reference's sentence holds all of it" (before: Text, title: Title, after: Text) {
  text = "{before}[[{title}]]{after}"
  for it in references(text) {
    expect sentence_around(text, it).contains(text[it.start..it.end])
  }
}
