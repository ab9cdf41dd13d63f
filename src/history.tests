// These tests run the real server on a simulated network, disk and clock.
import tasks
import server/scenarios { power_loss, start, wait }
import ./main
import ./team { create, sign_up, sources_of, version_of, write, write_version }

test "each change to a shared paragraph's text makes a version, and the newest is listed first"
    with scenarios {
  scenarios.run(main.main, () => {
    (ann, bo) = (sign_up("ann"), sign_up("bo"))
    plan = create(ann, "Plan")
    ids = [40, 60, 60, 90].map(budget => {
      wait(1s)
      write_version(ann, plan, "goal", "Budget {budget}.")
    })

    expect ids[1] == ids[2] and ids.all(id => version_ids.parse(id) is not none)
    expect sources_of(bo, plan, "goal") == ["Budget 90.", "Budget 60.", "Budget 40."]
    first = bo.get("{plan}/paragraphs/goal/versions?limit=2")
    expect first.int_at("versions.size") == 2
    expect first.text_at("versions.0.version") == ids[3]
    expect first.text_at("versions.1.version") == ids[1]
    expect first.text_at("versions.0.at") > first.text_at("versions.1.at")
    last = bo.get("{plan}/paragraphs/goal/versions?limit=2&from={first.text_at("next")}")
    expect last.int_at("versions.size") == 1 and last.json_at("next") == "null"
    expect last.text_at("versions.0.version") == ids[0]

    power_loss()
    start([])
    expect version_of(bo, plan, "goal") == ids[3]
    expect not ids.has(write_version(ann, plan, "goal", "Budget 40."))
  })
}

test "a private paragraph has no versions, and doesn't get them back" with scenarios {
  scenarios.run(main.main, () => {
    (ann, bo) = (sign_up("ann"), sign_up("bo"))
    plan = create(ann, "Plan")
    ids = ["Budget 40.", "Budget 60."].map(text => write_version(ann, plan, "goal", text))
    for text in ["Budget 60.", "Budget 0."] {
      write(ann, plan, "goal", text, is_private: true)
      expect not ann.get("{plan}/paragraphs/goal").contains("version")
      expect ann.get("{plan}/paragraphs/goal/versions").body == `{"versions":[],"next":null}`
      hidden = bo.get("{plan}/paragraphs/goal/versions")
      expect hidden.status() == 404
      expect hidden.body == bo.get("{plan}/paragraphs/never/versions").body
    }

    expect not ids.has(write_version(ann, plan, "goal", "Budget 40."))
    expect sources_of(bo, plan, "goal") == ["Budget 40."]
  })
}

test "edits at the same time each make a version" with scenarios {
  scenarios.run(main.main, () => {
    ann = sign_up("ann")
    plan = create(ann, "Plan")
    _ = simulate(only: [], () => tasks.map_index(3, i => write(ann, plan, "goal", "{i}")))
    expect sources_of(ann, plan, "goal").sorted() == ["0", "1", "2"]
  })
}
