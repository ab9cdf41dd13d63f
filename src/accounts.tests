// These tests run the real server on a simulated network, disk and clock.
import json
import server/rules
import server/saved_state
import server/scenarios { Reply, anonymous }
import ./main
import ./team

fn try_join(name: Str) -> Reply {
  anonymous()
    .post("/join", json.object().put("name", name).put("password", "a long password").finish())
}

test "nobody can join with a name that mixes a look-alike letter into a word" with scenarios {
  scenarios.run(main.main, () => {
    expect try_join("ann").status() == 200
    for name in ["\u{430}nn", "\u{391}nn"] {
      refused = try_join(name)
      expect refused.status() == 400 and refused.text_at("error") == "bad_name"
    }

    for name in ["Анна", "Анна Smith", "José", "李明"] { expect try_join(name).status() == 200 }
  })
}

// The ends of each range, their neighbors and a few others, each marked by hand.
table Letter    | text: Str   | is_a_to_z: Bool | is_greek_or_cyrillic: Bool {
  small_a       | "a"         | true            | false
  small_z       | "z"         | true            | false
  capital_a     | "A"         | true            | false
  capital_z     | "Z"         | true            | false
  first_greek   | "\u{370}"   | false           | true
  cyrillic_a    | "\u{430}"   | false           | true
  last_cyrillic | "\u{52f}"   | false           | true
  before_greek  | "李\u{36f}" | false           | false
  armenian      | "\u{531}"   | false           | false
  accented      | "é"         | false           | false
  digit         | "7"         | false           | false
  hyphen        | "-"         | false           | false
  underscore    | "_"         | false           | false
}

test "a name is refused exactly if one of its words mixes the alphabets" with scenarios {
  (lead, gap) = each(("", ""), ("Dr ", "-é"), ("", " "))
  scenarios.run(main.main, () => {
    for first in Letter.all {
      for last in Letter.all {
        both = [first, last]
        is_mixed =
          gap != " " and both.any(it => it.is_a_to_z) and both.any(it => it.is_greek_or_cyrillic)
        name = "{lead}{first.text}{gap}{last.text} {Int(first)}.{Int(last)}"
        expect try_join(name).status() == if is_mixed { 400 } else { 200 }
      }
    }
  })
}

// An earlier release let this member join.
fn add_mixed_name() {
  with saved_state.Store = database.open() {
    hash = members.hash_password("\u{430}nn password", database)
    database.change(rules.no_caller(), (_, tx) => {
      _ = members.add_account(edit tx, "\u{430}nn", hash, database)
    })

    database.close()
  }
}

fn main_with_mixed_name() -> u8 {
  add_mixed_name() catch _ { return 1 }
  main.main()
}

test "a member who already has a mixed name still logs in" with scenarios {
  scenarios.run(main_with_mixed_name, () => {
    expect team.log_in("\u{430}nn").get("/notes").status() == 200
  })
}
