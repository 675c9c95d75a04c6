// Proves that nothing a performer can ask for depends on anyone else's payments or roommate
// request. Nothing calls this code, and main.stet imports it so that it's proved.
import server/backend { User }
import server/private_rows { Private }
import ../share/choice { Choice }
import ./access
import ./account { UserName }
import ./bills
import ./choices
import ./luck { Standing }
import ./requests
import ./state { Payment, Request, State }
import ./tour { Castmate, CityPage, ListedCity }

// Adds, changes or removes one private row.
pub type Secret =
  | payment(id: Text, number: Int, row: Private<Payment>?)
  | request(id: Text, row: Private<Request>?)

fn Secret.is_own(self, user: User) -> Bool {
  match self {
    :payment(id, _, _) | :request(id, _) => id == user.id
  }
}

fn Secret.save(self, edit db: State) {
  match self {
    :payment(id, number, some(row)) => db.payments.put((id, number), row)
    :payment(id, number, none) => db.payments.remove((id, number))
    :request(id, some(row)) => db.requests.put(id, row)
    :request(id, none) => db.requests.remove(id)
  }
}

// Every query that reads the saved data and doesn't take `Staff`. Add a case for each new one.
pub type Query =
  | my_name
  | usual
  | my_request
  | castmates
  | cities
  | city(id: Text)
  | line
  | my_place

type Reply =
  | name(UserName)
  | choice(Choice)
  | request(Text?)
  | castmates(List<Castmate>)
  | cities(List<ListedCity>)
  | city(CityPage)
  | line(List<Standing>)
  | place(Int?)

fn reply_to(query: Query, user: User, db: State) -> Reply {
  match query {
    :my_name => :name(account.my_name(user, db))
    :usual => :choice(choices.usual(user, db))
    :my_request => :request(requests.mine(user, db))
    :castmates => :castmates(tour.castmates(user, db))
    :cities => :cities(tour.cities(user, db))
    :city(id) => :city(tour.city(user, db, id))
    :line => :line(luck.line(user, db))
    :my_place => :place(luck.my_place(user, db))
  }
}

type Outcome<T, E> = replied(T) | refused(E)

fn outcome<T, E>(f: fn() -> T fails E) -> Outcome<T, E> {
  :replied(f() catch failure { return :refused(failure) })
}

// Someone else's secret makes no difference to any reply or refusal.
pub fn changes_no_reply(secret: Secret, query: Query, user: User, edit db: State) -> ProofOnly<Bool>
    fails nothing {
  claim result

  if secret.is_own(user) { return proof_only(true) }
  before = outcome(() => reply_to(query, user, db))
  secret.save(edit db)
  after = outcome(() => reply_to(query, user, db))
  proof_only(identical(before, after))
}

// The same for their own bill, which is the one query that walks the table of payments.
pub fn changes_no_bill(secret: Secret, user: User, edit db: State) -> ProofOnly<Bool>
    fails nothing {
  claim result

  if secret.is_own(user) { return proof_only(true) }
  before = outcome(() => bills.mine(user, db))
  paid_before = access.own_payments(db, user)
  spec earlier = db
  secret.save(edit db)
  proof same_rows_under(earlier, db, user.id)
  paid_after = access.own_payments(db, user)
  prove identical(paid_before, paid_after)
  after = outcome(() => bills.mine(user, db))
  proof_only(identical(before, after))
}

proof fn same_rows_under(a: State, b: State, id: Text) {
  require every number: Int {
    identical(a.payments.row((id, number)), b.payments.row((id, number)))
  }

  claim identical(access.rows_under(a, id), access.rows_under(b, id))

  (ours, theirs) = (access.rows_under(a, id), access.rows_under(b, id))
  prove every row in ours {
    row.0.0 == id and identical(b.payments.row(row.0), some(row.1))
  }

  prove every row in theirs {
    row.0.0 == id and identical(a.payments.row(row.0), some(row.1))
  }

  prove every row in ours {
    any other in theirs { identical(row, other) }
  }

  prove every row in theirs {
    any other in ours { identical(row, other) }
  }

  same_members_sorted(ours, theirs, (x, y) => x.0.1 < y.0.1)
}
