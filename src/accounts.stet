// Signing up, logging in and logging out.
import error
import settings
import sha256
import unicode
import server/account
import server/http { Anyone, NoLimit, Request, Response, SignedIn }
import server/members
import server/rate
import server/verbs { Verbs }
import ./state { database }

pub fn add_routes(edit router: http.Router<Text>) {
  router.write("POST /logout", log_out)

  // These hash a password, so they get a longer time limit.
  router.with(members.slow, group => {
    group.write("POST /join", join)
    group.write("POST /login", log_in)
  })
}

// With a code, only those who send it may join. Without one, anyone who can reach the server may.
pub data Team { join_code: settings.Secret? }

// This slows down anyone who is guessing at the code.
type Joins {}
Joins is http.Limit { rate = rate.Rate { name: "joins", n: 600, per: 1h } }

fn join(_: Anyone<Joins>, request: Request) -> Response {
  team = settings.Given<Team>.get()
  if team.join_code is some(code) {
    if not sha256.constant_time_eq(account.text_in(request, "code"), code.expose()) {
      fail error.forbidden("That isn't the team's code.", code: "wrong_code")
    }
  }

  if unicode.words(account.text_in(request, "name")).any(mixes_alphabets) {
    fail error.bad_request(
      "A word in a name can't mix a to z with Greek or Cyrillic.",
      code: "bad_name",
    )
  }

  members.sign_up_by_name(request, database)
}

// Many Greek and Cyrillic letters look like Latin ones, so such a word could pass for another.
fn mixes_alphabets(word: Str) -> Bool {
  word.chars.any(c => c is 'a'..='z' | 'A'..='Z')
    and word.chars.any(c => c is '\u{370}'..='\u{52f}')
}

// server/members limits this itself.
fn log_in(_: Anyone<NoLimit>, request: Request) -> Response {
  members.log_in_by_name(request, database)
}

fn log_out(caller: SignedIn<Text>, request: Request) -> Response {
  members.log_out(request, caller, database)
}
