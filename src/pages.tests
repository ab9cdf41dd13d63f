// Paging, in each of the lists.
import server/scenarios
import ./team { create, sign_up, with_server, write }

test "a page has 1 to 200 items, and only /waiting refuses a cursor that it can't read"
    with scenarios {
  with_server(() => {
    ann = sign_up("ann")
    plan = create(ann, "Plan")
    write(ann, plan, "goal", "Ship.")
    lists: List<Text> = ["/notes", "/inbox", "/waiting", "{plan}/paragraphs/goal/versions"]
    for list in lists {
      for (limit, status) in [(0, 400), (1, 200), (200, 200), (201, 400)] {
        expect ann.get("{list}?limit={limit}").status() == status
      }

      expect ann.get("{list}?from=zed").status() == if list == "/waiting" { 400 } else { 200 }
    }
  })
}
