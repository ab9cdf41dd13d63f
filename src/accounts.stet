// Signing up, logging in and logging out, and keeping former members out.
import codec
import error
import json
import settings
import sha256
import unicode
import server/account
import server/auth
import server/http { Anyone, NoLimit, Request, Response, SignedIn }
import server/members
import server/rate
import server/verbs { Verbs }
import ./state { database }

pub fn add_routes(edit router: http.Router<Text>) {
  router.write("POST /logout", log_out)

  // These hash a password, so they get a longer time limit.
  router.with(members.slow, group => {
    group.write("POST /join", join)
    group.write("POST /login", log_in)
  })
}

pub data Team {
  // With a code, only those who send it may join. Without one, anyone who can reach the server may.
  join_code: settings.Secret?,
  former_ids: Set<Text>,  // the members who are listed in FORMER_MEMBERS
}

pub fn read_former_names() -> List<Text> {
  settings.parsed("FORMER_MEMBERS", parse_names, `a JSON list of names, such as ["bo"]`) else []
}

fn parse_names(list: Str) -> List<Text>? { json.try_decode<List<Text>>(list) }

pub fn find_former_ids(names: [Text]) -> Set<Text> {
  var ids = Set<Text>()
  for name in names {
    ids.add(id_of(name) else fail settings.invalid("FORMER_MEMBERS", "no member is named {name}"))
  }

  ids
}

// Matches a name as a login does, even one that looks like an unconfirmed email address.
fn id_of(name: Str) -> Text? { database.members().any_by_name(name)?.id }

// Every signed-in route finds its caller here.
pub fn identify(request: http.SignInRequest, team: Team) -> auth.SignIn<Text> {
  claim if result is :known(caller) { not team.former_ids.has(caller.caller_id) }

  found = members.identify_caller(request, database.members())
  if found is :known(caller) and team.former_ids.has(caller.caller_id) { :expired } else { found }
}

// This slows down anyone who is guessing at the code.
type Joins {}
Joins is http.Limit { rate = rate.Rate { name: "joins", n: 600, per: 1h } }

fn join(_: Anyone<Joins>, request: Request) -> Response {
  team = settings.Given<Team>.get()
  if team.join_code is some(code) {
    if not sha256.constant_time_eq(account.text_in(request, "code"), code.expose()) {
      fail error.forbidden("That isn't the team's code.", code: "wrong_code")
    }
  }

  if unicode.words(members.login_in(request, "name").name).any(mixes_alphabets) {
    fail error.bad_request(
      "A word in a name can't mix a to z with Greek or Cyrillic.",
      code: "bad_name",
    )
  }

  members.sign_up_by_name(request, database)
}

// Many Greek and Cyrillic letters look like Latin ones, so such a word could pass for another.
fn mixes_alphabets(word: Str) -> Bool {
  word.chars.any(c => c is 'a'..='z' | 'A'..='Z')
    and word.chars.any(c => c is '\u{370}'..='\u{52f}')
}

// server/members limits this itself.
fn log_in(_: Anyone<NoLimit>, request: Request) -> Response {
  var login = members.login_in(request, "name")

  // A former member's password is swapped for a wrong one, so it's refused and counted like any
  // other.
  if id_of(login.name) is some(id) and settings.Given<Team>.get().former_ids.has(id) {
    login.password = account.Password(codec.hex(Random.bytes(32)))
  }

  members.log_in(request, login, database, (_, member) => member.to_response())
}

fn log_out(caller: SignedIn<Text>, request: Request) -> Response {
  members.log_out(request, caller, database)
}
