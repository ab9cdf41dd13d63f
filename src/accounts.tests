// These tests run the real server on a simulated network, disk and clock.
import json
import server/scenarios { Reply, anonymous }
import ./main

fn try_join(name: Str) -> Reply {
  anonymous()
    .post("/join", json.object().put("name", name).put("password", "a long password").finish())
}

test "nobody can join with a name that mixes a look-alike letter into a word" with scenarios {
  scenarios.run(main.main, () => {
    expect try_join("ann").status() == 200
    for name in ["\u{430}nn", "\u{391}nn"] {
      refused = try_join(name)
      expect refused.status() == 400 and refused.text_at("error") == "bad_name"
    }

    for name in ["Анна", "Анна Smith", "José", "李明"] { expect try_join(name).status() == 200 }
  })
}
