import runtime
import server/scenarios { power_loss, start, wait }
import ./team { create, sign_up, with_server }

test "whatever fails, those who embed a paragraph that's taken back are told once there's room"
    with scenarios {
  set_time_limit(120s)
  with_server(() => {
    ann = sign_up("ann")
    plan = create(ann, "Plan")
    team.write(ann, plan, "p", "Budget 40.")
    embedders = ["bo", "cy", "di", "eve"].map(name => sign_up(name))
    for n, member in embedders {
      team.write(member, create(member, "Reply {n}"), "a", "![[Plan#p]]")
    }

    runtime.simulate_memory_shortage(true)
    reply = simulate(() => {
      sent = ann.delete("{plan}/paragraphs/p")
      wait(2s)
      runtime.simulate_memory_shortage(false)
      wait(2s)
      sent
    })

    power_loss()
    start([])
    wait(2m)
    is_gone = ann.get("{plan}/paragraphs/p").status() == 404
    if reply.end is :status(204) { expect is_gone }
    for member in embedders {
      seen = member.get("/inbox")
      expect seen.int_at("notices.size") == if is_gone { 1 } else { 0 }
      if is_gone {
        expect seen.int_at("notices.0.number") == 1
        expect seen.text_at("notices.0.event.how") == "vanished"
      }
    }

    expect ann.delete(plan).status() == 204
  })
}
