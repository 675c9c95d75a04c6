import calls { Edit, Seen }
import tasks
import test_tabs { css }
import server/scenarios { TestClient, checkpoint, kill, start }
import ../share/plan { Entry }
import ./account { UserName, mailed_code, signed_in }
import ./cast
import ./helpers/company { Company, company_of, is_accepted, paying, stay_in }
import ./helpers/tulsa { open_tulsa }
import ./ledger
import ./main { play }
import ./people { id_of }
import ./rooming
import ./tour

with scenarios

fn rename(person: TestClient, name: UserName) {
  _ = person.send(Server.account.rename(Edit.of(person.send(Server.account.my_name()), name)))
}

fn invite(company: Company, name: UserName, login: Str) {
  company.manager.send(Server.people.invite(name, "{login}@example.com", :performer))
}

fn names_in_books(company: Company) -> List<Text> {
  company.manager.send(Server.ledger.accounts()).map(it => it.name)
}

const taken = "Someone else in the company has that name."

test "someone can change the name that the company sees" with test_tabs {
  play(() => {
    tab = company_of([]).manager.open_tab("/account")
    tab.type("Your name", "Dolores Quill")
    tab.click("Save name")
    expect tab.has_text(css(".me"), "Dolores Quill")
  })
}

test "nobody takes a castmate's name until they've given it up" {
  play(() => {
    (company, _) = open_tulsa()
    bo = company.as("Bo")
    company.set_touring("Ann", each(true, false))
    expect rename(bo, "Ann") fails e and e.message == taken
    expect rename(bo, " ann ") fails e and e.message == taken
    expect rename(bo, "admin") fails e and e.message == taken
    expect bo.send(Server.account.my_name()) == "Bo"
    expect rename(bo, "BO") succeeds
    rename(company.as("Ann"), "Annie")
    expect rename(bo, "Ann") succeeds
  })
}

test "a name that's taken is refused beside its field, and nothing is saved or mailed"
    with test_tabs {
  play(() => {
    (company, _) = open_tulsa()
    tab = company.as("Bo").open_tab("/account")
    tab.type("Your name", "Ann")
    tab.click("Save name")
    expect tab.texts(css("[name=name] .field-error")) == [taken] and tab.is_focused("Your name")
    tab.type("Your name", "Bob")
    tab.click("Save name")
    expect tab.count(css(".field-error")) == 0

    (office, since) = (company.manager.open_tab("/people"), checkpoint())
    office.click("Invite someone")
    office.type("Their name", "cy")
    office.type("Their email", "cyrus@example.com")
    office.click("Invite")
    expect office.has_text(css("div:has(> label > [name=name])"), taken)
    test_tabs.wait(1m)
    expect since.outgoing_calls("MAIL cyrus@example.com").is_empty()
    expect company.manager.send(Server.people.list()).size == 6

    office.type("Their name", "Cyrus")
    office.click("Invite")
    expect mailed_code("cyrus", since) != ""
    expect names_in_books(company) == ["Ann", "Bob", "Cy", "Di", "Ed", "Cyrus"]
  })
}

test "withdrawing an invitation frees its name, unless that person has a bed or a payment" {
  play(() => {
    (company, tulsa) = open_tulsa()
    invite(company, "Gus", "wrong")
    gus = id_of(company.manager, "wrong")
    company.lock(tulsa)
    has = each("nothing", "a bed", "a payment")
    if has == "a payment" { company.manager.send(paying(gus, 80.00)) }
    if has == "a bed" {
      company.manager.send(Server.rooming.save(tulsa, Seen.of([]), [Entry { people: [gus] }]))
    }

    expect invite(company, "Gus", "gus") fails e and e.message == taken
    company.manager.send(Server.people.withdraw(gus))
    if has == "nothing" {
      expect invite(company, "Gus", "gus") succeeds

      // A payment would bring the first Gus back into the books, beside the second.
      expect company.manager.send(paying(gus, 80.00)) fails e
        and e.message == "Their invitation was withdrawn, and someone else now has that name."
    } else {
      expect invite(company, "Gus", "gus") fails e and e.message == taken
      expect rename(company.as("Bo"), "Gus") fails e and e.message == taken
    }

    expect names_in_books(company) == ["Ann", "Bo", "Cy", "Di", "Ed", "Gus"]
  })
}

test "when a rename races an invitation for one name, just one of them gets it" {
  play(() => {
    company = company_of(["Bo"])
    simulate(only: [], () => {
      replies = tasks.map_index(2, i => if i == 0 {
        company.as("Bo").post_call(Server.account.rename(Edit.of("Bo", "Gus")))
      } else {
        company.manager.post_call(Server.people.invite("Gus", "gus@example.com", :performer))
      })

      expect replies.count(reply => reply.status() == 200) == 1
      expect names_in_books(company).count(name => name == "Gus") == 1
    })
  })
}

test "an admin from the server's settings is never refused, and keeps a name that's alike" {
  play(() => {
    company = company_of([])
    company.manager.send(Server.cast.set_touring(id_of(company.manager, "admin"), true))
    kill()
    start(["ADMIN_EMAIL=second@example.com"])
    second = signed_in("second")
    expect second.send(Server.people.list()).map(it => it.name) == ["Admin", "Admin"]
    expect second.send(paying(id_of(second, "second"), 80.00)) succeeds
    expect rename(second, "ADMIN") succeeds
    rename(second, "Max")
    expect rename(second, "Admin") fails e and e.message == taken
  })
}

// ## Generated changes, against a plain list

table Spelling | typed: UserName | sound: Int {
  plain        | "Gus"           | 1
  shouted      | " GUS "         | 1
  accented     | "Zoë"           | 2
  capitals     | "ZOË"           | 2
}

// Counts back from the last to be invited, and wraps around.
type Who = Int where 0 <= it <= 2

type Step =
  | rename(Spelling)
  | invite(Spelling)
  | invite_again(Who)
  | withdraw(Who)
  | take_off_tour(Who)
  | pay(Who)
  | put_in_the_room(Who)
  | empty_the_room

type Steps = List<Step> where it.size <= 16

data Person { id: Text, name: Spelling, is_withdrawn: Bool = false, payments: Int = 0 }

// The first person is signed in, and the rest haven't accepted. The one city has one bed.
data Model { people: List<Person>, city_id: Text, guest: Int? = none }

fn Model.holds_name(self, at: Int) -> Bool {
  not @people[at].is_withdrawn or @people[at].payments > 0 or @guest == at
}

fn Model.is_free(self, name: Spelling, asker: Int? = none) -> Bool {
  List
    .filled_by(@people.size, at => at)
    .all(at => asker == at or not @holds_name(at) or @people[at].name.sound != name.sound)
}

fn Model.invitee(self, who: Who) -> Int { @people.size - 1 - who % (@people.size - 1) }

fn Model.play_step(edit self, company: Company, step: Step) {
  manager = company.manager
  match step {
    :rename(name) => {
      may = @is_free(name, asker: 0)
      expect is_accepted(() => rename(company.as("Zoe"), name.typed)) == may
      if may { @people[0].name = name }
    }
    :invite(name) => {
      (may, login) = (@is_free(name), "p{@people.size}")
      expect is_accepted(() => invite(company, name.typed, login)) == may
      if may { @people.push(Person { id: id_of(manager, login), name }) }
    }
    :invite_again(who) => {
      at = @invitee(who)
      if not @people[at].is_withdrawn { invite(company, @people[at].name.typed, "p{at}") }
    }
    :withdraw(who) => {
      at = @invitee(who)
      if not @people[at].is_withdrawn { manager.send(Server.people.withdraw(@people[at].id)) }
      @people[at].is_withdrawn = true
    }
    :take_off_tour(who) => {
      person = @people[@invitee(who)]
      expect is_accepted(() => manager.send(Server.cast.set_touring(person.id, false)))
        != person.is_withdrawn
    }
    :pay(who) => {
      at = @invitee(who)
      may = @is_free(@people[at].name, asker: at)
      recording = paying(@people[at].id, 5.00, seen_count: @people[at].payments)
      expect is_accepted(() => manager.send(recording)) == may
      if may { @people[at].payments += 1 }
    }
    :put_in_the_room(who) => {
      at = @invitee(who)
      if not @people[at].is_withdrawn {
        manager.send(Server.cast.set_touring(@people[at].id, true))
      }

      may = not @people[at].is_withdrawn or @guest == at
      saved = Seen.of(manager.send(Server.tour.city(@city_id)).rooms)
      saving = Server.rooming.save(@city_id, saved, [Entry { people: [copy @people[at].id] }])
      expect is_accepted(() => manager.send(saving)) == may
      if may { @guest = at }
    }
    :empty_the_room => {
      company.room(@city_id, [])
      @guest = none
    }
  }
}

test "the books never have two names alike, and a free name is never refused" (steps: Steps) {
  set_time_limit(2m)
  play(() => {
    company = company_of(["Zoe"])
    var model = Model {
      people: [Person { id: company.id("Zoe"), name: :accented }],
      city_id: company.add(stay_in("Tulsa")),
    }

    for step in [Step.rename(:accented), :invite(:plain)] { model.play_step(company, step) }
    company.lock(model.city_id)
    for step in steps {
      model.play_step(company, step)
      sounds = names_in_books(company).map(name => {
        Spelling.all.first_where(it => it.typed == name)?.sound else panic("nobody typed that")
      })

      expect Set.of(sounds).size == sounds.size
    }
  })
}
