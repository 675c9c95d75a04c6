// These tests break each rule in `State.rules` on purpose. The mutations never do, so nothing else
// would notice if a rule were weakened or removed.
import ./company { stay_in }

fn sample_state() -> State {
  var sample = State {}
  sample.cities.insert("open", City { stay: stay_in("Omaha") })
  sample
}

// Returns whether the rules let this user make this edit to the sample.
fn is_allowed(user_id: Str, role: Role, make_edit: fn(edit State)) -> Bool {
  before = sample_state()
  var after = copy before, tx = saved_state.fake_tx(user_id, Moment.epoch(), role.rank())
  make_edit(edit after)
  saved_state.run_rules(before, after, edit tx)
  tx.broken_rule is none
}

test "only a manager can set someone else's name" {
  expect is_allowed("ann", :performer, db => db.names.put("ann", "Ann"))
  expect not is_allowed("bo", :performer, db => db.names.put("ann", "Ann"))
  expect is_allowed("bo", :manager, db => db.names.put("ann", "Ann"))
}

test "only a manager can change the cast or a city" {
  expect not is_allowed("ann", :performer, db => db.cast.put("ann", false))
  expect is_allowed("max", :manager, db => db.cities.remove("open"))
  expect not is_allowed("ann", :performer, db => db.cities.remove("open"))
  expect not is_allowed("ann", :performer, db => db.cities.put("new", City {
    stay: stay_in("Reno"),
  }))
}
