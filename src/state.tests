// These tests break each rule in `State.rules` on purpose. The mutations never do, so nothing else
// would notice if a rule were weakened or removed.
import ../share/plan

// Returns whether the rules let this person make this edit to an empty State.
fn is_allowed(user_id: Str, role: Role, make_edit: fn(edit State)) -> Bool {
  before = State {}
  var after = copy before, tx = saved_state.fake_tx(user_id, Moment.epoch(), role.rank())
  make_edit(edit after)
  saved_state.run_rules(before, after, edit tx)
  tx.broken_rule is none
}

test "only those who invite people can set someone else's name" {
  expect is_allowed("ann", :exhibitor, db => db.names.put("ann", "Ann"))
  expect is_allowed("bo", :sales, db => db.names.put("ann", "Ann"))
  expect not is_allowed("bo", each(:exhibitor, :fire_officer), db => db.names.put("ann", "Ann"))
}

test "only sales staff and admins draw" {
  east = Hall("East", 9, plan.Plan.bare(4, 4))
  expect is_allowed("sam", each(:sales, :admin), db => db.halls.put("east", east))
  expect not is_allowed("sam", each(:exhibitor, :fire_officer), db => db.halls.put("east", east))
}
