// The books go by names, so no two people in the company may have the same one.
import calls { Edit, Seen }
import tasks
import test_tabs { css }
import server/scenarios { TestClient, checkpoint, kill, start }
import ../share/plan { Entry }
import ./account { UserName, mailed_code, signed_in }
import ./company { Company, company_of, five_in_tulsa }
import ./ledger { paying }
import ./main { play }
import ./people { id_of }
import ./rooming
import ./cast

with scenarios

fn rename(person: TestClient, name: UserName) {
  _ = person.send(Server.account.rename(Edit.of(person.send(Server.account.my_name()), name)))
}

fn invite(company: Company, name: UserName, login: Str) {
  company.manager.send(Server.people.invite(name, "{login}@example.com", :performer))
}

fn names_in_books(company: Company) -> List<Text> {
  company.manager.send(Server.ledger.accounts()).map(it => it.name)
}

const taken = "Someone else in the company has that name."

test "nobody takes a castmate's name until they've given it up" {
  play(() => {
    (company, _) = five_in_tulsa()
    bo = company.as("Bo")
    company.set_touring("Ann", each(true, false))
    expect rename(bo, "Ann") fails e and e.message == taken
    expect rename(bo, " ann ") fails e and e.message == taken
    expect rename(bo, "admin") fails e and e.message == taken
    expect bo.send(Server.account.my_name()) == "Bo"
    expect rename(bo, "BO") succeeds
    rename(company.as("Ann"), "Annie")
    expect rename(bo, "Ann") succeeds
  })
}

test "a name that's taken is refused beside its field, and nothing is saved or mailed"
    with test_tabs {
  play(() => {
    (company, _) = five_in_tulsa()
    tab = company.as("Bo").open_tab("/account")
    tab.type("Your name", "Ann")
    tab.click("Save name")
    expect tab.has_text(css("div:has(> label > [autocomplete=name])"), taken)
    expect tab.attribute("Your name", "aria-invalid") == "true"

    (office, since) = (company.manager.open_tab("/people"), checkpoint())
    office.click("Invite someone")
    office.type("Their name", "cy")
    office.type("Their email", "cyrus@example.com")
    office.click("Invite")
    expect office.has_text(css("div:has(> label > [name=name])"), taken)
    test_tabs.wait(1m)
    expect since.outgoing_calls("MAIL cyrus@example.com").is_empty()
    expect company.manager.send(Server.people.list()).size == 6

    office.type("Their name", "Cyrus")
    office.click("Invite")
    expect mailed_code("cyrus", since) != ""
    expect names_in_books(company) == ["Ann", "Bo", "Cy", "Di", "Ed", "Cyrus"]
  })
}

test "withdrawing an invitation frees its name, unless that person has a bed or a payment" {
  play(() => {
    (company, tulsa) = five_in_tulsa()
    invite(company, "Gus", "wrong")
    gus = id_of(company.manager, "wrong")
    company.lock(tulsa)
    has = each("nothing", "a bed", "a payment")
    if has == "a payment" { company.manager.send(paying(gus, 80.00)) }
    if has == "a bed" {
      company.manager.send(Server.rooming.save(tulsa, Seen.of([]), [Entry { people: [gus] }]))
    }

    expect invite(company, "Gus", "gus") fails e and e.message == taken
    company.manager.send(Server.people.withdraw(gus))
    if has == "nothing" {
      expect invite(company, "Gus", "gus") succeeds

      // A payment would bring the first Gus back into the books, beside the second.
      expect company.manager.send(paying(gus, 80.00)) fails e
        and e.message == "Their invitation was withdrawn, and someone else now has that name."
    } else {
      expect invite(company, "Gus", "gus") fails e and e.message == taken
      expect rename(company.as("Bo"), "Gus") fails e and e.message == taken
    }

    expect names_in_books(company) == ["Ann", "Bo", "Cy", "Di", "Ed", "Gus"]
  })
}

test "when a rename races an invitation for one name, just one of them gets it" {
  play(() => {
    company = company_of(["Bo"])
    simulate(only: [], () => {
      replies = tasks.map_index(2, i => if i == 0 {
        company.as("Bo").post_call(Server.account.rename(Edit.of("Bo", "Gus")))
      } else {
        company.manager.post_call(Server.people.invite("Gus", "gus@example.com", :performer))
      })

      expect replies.count(reply => reply.status() == 200) == 1
      expect names_in_books(company).count(name => name == "Gus") == 1
    })
  })
}

test "an admin from the server's settings is never refused, and keeps a name that's alike" {
  play(() => {
    company = company_of([])
    company.manager.send(Server.cast.set_touring(id_of(company.manager, "admin"), true))
    kill()
    start(["ADMIN_EMAIL=second@example.com"])
    second = signed_in("second")
    expect second.send(Server.people.list()).map(it => it.name) == ["Admin", "Admin"]
    expect second.send(paying(id_of(second, "second"), 80.00)) succeeds
    expect rename(second, "ADMIN") succeeds
    rename(second, "Max")
    expect rename(second, "Admin") fails e and e.message == taken
  })
}
