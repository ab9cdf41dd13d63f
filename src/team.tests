// Helpers for the tests that run the real server on a simulated network, disk and clock.
import json
import server/scenarios { Reply, TestClient, anonymous, as_user }
import ./main

pub fn with_server(scene: fn()) { scenarios.run(main.main, scene) }

pub fn sign_up(name: Str) -> TestClient {
  as_user(name).with_login(anonymous().post("/join", "name={name}&password={name}+password", :form))
}

pub fn log_in(name: Str) -> TestClient {
  as_user(name)
    .with_login(anonymous().post("/login", "name={name}&password={name}+password", :form))
}

pub fn try_create(author: TestClient, title: Str) -> Reply {
  author.post("/notes", json.object().put("title", title).finish())
}

// Returns the new note's path.
pub fn create(author: TestClient, title: Str) -> Text {
  "/notes/{try_create(author, title).text_at("id")}"
}

pub fn rename(author: TestClient, note: Str, title: Str) -> Int {
  author.put("{note}/title", json.object().put("title", title).finish()).status()
}

// Adds or replaces a paragraph.
pub fn write(author: TestClient, note: Str, name: Str, text: Str, is_private: Bool = false) {
  body = json.object().put("text", text).put("private", is_private).finish()
  expect author.put("{note}/paragraphs/{name}", body).status() == 204
}

pub fn version_of(reader: TestClient, note: Str, name: Str) -> Text {
  reader.get("{note}/paragraphs/{name}").text_at("version")
}

// Writes a shared paragraph, and returns its version's id.
pub fn write_version(author: TestClient, note: Str, name: Str, text: Str) -> Text {
  write(author, note, name, text)
  version_of(author, note, name)
}

// The words of a paragraph's versions, with the newest first.
pub fn sources_of(reader: TestClient, note: Str, name: Str) -> List<Text> {
  listed = reader.get("{note}/paragraphs/{name}/versions")
  List.filled_by(listed.int_at("versions.size"), i => listed.text_at("versions.{i}.source"))
}

pub fn try_prune(author: TestClient, note: Str, name: Str) -> Reply {
  author.post("{note}/paragraphs/{name}/prune", "")
}

// Returns the versions that this gives `goal`.
pub fn write_budgets(author: TestClient, note: Str, budgets: [Int]) -> List<Text> {
  budgets.map(budget => write_version(author, note, "goal", "Budget {budget}."))
}

pub fn prune_goal(author: TestClient, note: Str) -> Text {
  reply = try_prune(author, note, "goal")
  expect reply.status() == 200
  reply.body
}
