// What the server saves, and the rules that it follows. Rows are held in memory, and each change is
// synced to a log on disk before the reply is sent.
import server/members
import server/private_rows { Private }
import server/saved_state
import server/store
import ../share/plan { Plan }
import ./entry { Entry }
import ./hall { Hall }
import ./hall_rules
import ./roles { Role }
import ./state_rules

// A form shows the message that follows each `where`.
pub type UserName = Text
  where not it.is_blank() and it.char_count() <= 100, "Enter a name of up to 100 characters."

// A plan just as the fire officer approved it. Later sales are only on the plan in force.
pub data ApprovedPlan { plan: Plan, walk_limit: Int, officer_id: Text, at: Moment }

pub type State {
  // By user id. An exhibitor's name is their company's.
  pub names: store.Table<Text, UserName> = store.Table(),
  pub halls: store.Table<Text, Hall> = store.Table(),  // by id

  // By the hall's id and the revision's number. A hall's plan in force is its last one, with the
  // sales since.
  pub approved_plans: store.Table<(Text, Int), ApprovedPlan> = store.Table(),

  // By the hall's id and then the entry's. Each belongs to the person who made it.
  pub history: store.Table<(Text, Text), Private<Entry>, store.InMemory, HistoryIndexes> =
    store.Table(),
}

pub State is store.Tables

// `lowerings` has the entries in which an allowed walk was lowered, by their hall's id.
pub data HistoryIndexes { lowerings: store.Index<Text> }

pub HistoryIndexes is store.Indexes<(Text, Text), Private<Entry>> {
  fn add_keys(edit self, key: (Text, Text), stored: Private<Entry>) {
    if stored.read_for_index(@lowerings).event is :limit_lowered(_) { @lowerings.add(key.0) }
  }
}

// This goes by the history, which is all that earlier releases saved of it.
pub fn State.was_lowered(self, hall_id: Str) -> Bool {
  @history.count_by(it => it.lowerings, hall_id) > 0
}

// They're on an approved plan, or on a plan in force, as after a sale. This reads every plan, so
// it's only for the rare change to someone's name.
pub fn State.is_name_fixed(self, user_id: Str) -> Bool {
  @approved_plans.all().values().any(approved => approved.plan.exhibitors().has(user_id))
    or @halls.all().values().any(hall => hall.plan.exhibitors().has(user_id))
}

pub const database = saved_state.Database<State>.new()

// Users sign in with an email address that they've shown is theirs. Their session is in a cookie.
pub const store_options: saved_state.Options = saved_state.Options {
  members: members.Options {
    token_transport: :cookie,
    names: :confirmed_emails,
    // So that an admin who leaves can be removed by another.
    top_role: Role.admin.rank(),
  },
}

pub State is saved_state.Stored {
  keeps_members = true
  keeps_jobs = true
  staff_role = Role.sales.rank()  // The lowest rank for an export that takes `Staff`.

  // This runs after every change, whichever mutation, job or sign-up made it. If a rule is broken,
  // nothing is saved, and the log names the first such rule.
  fn rules(before: State, after: State, edit tx: saved_state.Tx) {
    // A new table won't compile until it's listed here. Give it rules too.
    State { names: _, halls: _, approved_plans: _, history: _ } = after

    state_rules.guard_names(before, after, edit tx)
    state_rules.guard_corners(before, after, edit tx)
    state_rules.guard_plans(before, after, edit tx)
    state_rules.guard_allowed_walk(before, after, edit tx)
    state_rules.guard_drawing(before, after, edit tx)
    state_rules.guard_renaming_and_deleting(before, after, edit tx)
    state_rules.guard_answers(before, after, edit tx)
    state_rules.guard_history(before, after, edit tx)

    // This passes those functions' `proved require` lines on, for each mutation to prove. Without
    // one of its own, this function would have to prove them of any change (`stet doc 18.2`).
    proved require true
  }

  // A new release also tests this on the halls that it starts with.
  fn invariants(before: State, after: State, edit checks: saved_state.Checks) {
    is_within_reach = checks.keeps_rule(
      "every booth in the plan in force is within reach of an exit",
      after.halls.all_new_values(
        before.halls,
        hall => (hall.plan, hall.walk_limit),
        ((plan, limit)) => hall_rules.is_within_reach(plan, limit),
      ),
    )
    proved require is_within_reach

    are_answers_asked = checks.keeps_rule(
      "every answer is from someone who is being asked",
      after.halls.all_changes(
        before.halls,
        (_, was, now) => hall_rules.keeps_answers_asked(was, now),
      ),
    )
    proved require are_answers_asked

    are_booths_whole = checks.keeps_rule(
      "every booth is one whole rectangle",
      after.halls.all_changes(
        before.halls,
        (_, was, now) => hall_rules.keeps_booths_whole(was, now),
      ),
    )
    proved require are_booths_whole
  }
}
