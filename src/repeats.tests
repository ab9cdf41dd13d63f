// Writes that are repeated under an idempotency key, whatever their route.
import server/scenarios
import ./team { sign_up, try_create, with_server }

test "each member has their own keys, and only a write that succeeded is remembered"
    with scenarios {
  with_server(() => {
    ann = sign_up("ann")
    anns_key = ann.with_header("idempotency-key", "k")
    bos_key = sign_up("bo").with_header("idempotency-key", "k")
    anns = try_create(anns_key, "Plan")
    expect anns.status() == 201
    refused = try_create(bos_key, "Plan")
    expect refused.status() == 409 and refused.text_at("error") == "title_taken"

    expect ann.delete("/notes/{anns.text_at("id")}").status() == 204
    bos = try_create(bos_key, "Plan")
    expect bos.status() == 201 and bos.text_at("author") == "bo"
    repeat = try_create(anns_key, "Plan")
    expect repeat.status() == 201 and repeat.body == anns.body
    expect ann.get("/notes").json_at("notes") == "[{bos.body}]"
  })
}
