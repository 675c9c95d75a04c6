import test_tabs { css }
import server/scenarios { TestClient }
import ./account { signed_in }
import ./helpers/company { paying }
import ./ledger
import ./luck
import ./main { play }
import ./people { invited }
import ./tour

with scenarios

fn touring(manager: TestClient) -> List<Text> {
  manager.send(Server.people.list()).filter(it => it.is_touring).map(it => it.name).sorted()
}

test "performers start on tour, and a manager can join them or take one off" with test_tabs {
  play(() => {
    _ = (invited("ann"), invited("bo"))
    (max, _) = invited("max", :manager)
    expect touring(max) == ["ann", "bo"]

    tab = max.open_tab("/people")
    tab.click("max is on tour")
    expect tab.has_text(css("hgroup"), "3 on tour.")
    tab.click("ann is on tour")
    expect touring(max) == ["bo", "max"]
  })
}

test "someone whose account is disabled leaves the tour" {
  play(() => {
    (manager, (_, ann_id)) = (signed_in("admin"), invited("ann"))
    manager.send(Server.people.set_disabled(ann_id, true))
    expect touring(manager).is_empty()
  })
}

test "only a manager says who is on tour, and only of real people" {
  play(() => {
    (ann, ann_id) = invited("ann")
    expect ann.send(Server.cast.set_touring(ann_id, false)) fails e and e.kind is :forbidden
    expect signed_in("admin").send(Server.cast.set_touring("nobody", true)) fails e
      and e.message == "That person isn't in the company."
  })
}

test "someone whose invitation is withdrawn leaves the tour, and their bill stays in the books" {
  play(() => {
    manager = signed_in("admin")
    manager.send(Server.people.invite("ann", "ann@example.com", :performer))
    ann_id = manager.send(Server.tour.castmates())[0].id
    manager.send(paying(ann_id, 80.00))
    manager.send(Server.people.withdraw(ann_id))
    expect manager.send(Server.luck.line()).is_empty()
    expect manager.send(Server.ledger.accounts()).map(it => it.name) == ["ann"]
  })
}
