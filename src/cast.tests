import test_tabs { css }
import server/scenarios { TestClient }
import ./account { signed_in }
import ./main { play }
import ./people { invited }

with scenarios

fn touring(manager: TestClient) -> List<Text> {
  manager.send(Server.people.list()).filter(it => it.is_touring).map(it => it.name).sorted()
}

test "performers start on tour, and a manager can join them or take one off" with test_tabs {
  play(() => {
    _ = (invited("ann"), invited("bo"))
    (max, _) = invited("max", :manager)
    expect touring(max) == ["ann", "bo"]

    tab = max.open_tab("/people")
    tab.click("max is on tour")
    expect tab.has_text(css("hgroup"), "3 on tour.")
    tab.click("ann is on tour")
    expect touring(max) == ["bo", "max"]
  })
}

test "someone whose account is disabled leaves the tour" {
  play(() => {
    (manager, (_, ann_id)) = (signed_in("admin"), invited("ann"))
    manager.send(Server.people.set_disabled(ann_id, true))
    expect touring(manager).is_empty()
  })
}

test "only a manager says who is on tour, and only of real people" {
  play(() => {
    (ann, ann_id) = invited("ann")
    expect ann.send(Server.cast.set_touring(ann_id, false)) fails e and e.kind is :forbidden
    expect signed_in("admin").send(Server.cast.set_touring("nobody", true)) fails e
      and e.message == "That person isn't in the company."
  })
}
