// What the server saves, and the rules that it follows. Rows are held in memory, and each change is
// synced to a log on disk before the reply is sent.
import server/members
import server/private_rows { Private }
import server/saved_state
import server/store
import ../share/plan { Plan }
import ../share/walks
import ./entry { Entry }
import ./hall { Hall }
import ./hall_rules
import ./roles { Role }

// A form shows the message that follows each `where`.
pub type UserName = Text
  where not it.is_blank() and it.char_count() <= 100, "Enter a name of up to 100 characters."

pub data ApprovedPlan { plan: Plan, walk_limit: Int, officer_id: Text, at: Moment }

pub type State {
  // By user id. An exhibitor's name is their company's.
  pub names: store.Table<Text, UserName> = store.Table(),
  pub halls: store.Table<Text, Hall> = store.Table(),  // by id

  // By the hall's id and the revision's number. A hall's plan is its last one, with the sales
  // since.
  pub approved_plans: store.Table<(Text, Int), ApprovedPlan> = store.Table(),

  // By the hall's id and then the entry's. Each belongs to the person who made it.
  pub history: store.Table<(Text, Text), Private<Entry>, store.InMemory, HistoryIndexes> =
    store.Table(),
}

pub State is store.Tables

// `lowerings` has the entries in which an allowed walk was lowered, by their hall's id.
pub data HistoryIndexes { lowerings: store.Index<Text> }

pub HistoryIndexes is store.Indexes<(Text, Text), Private<Entry>> {
  fn add_keys(edit self, key: (Text, Text), stored: Private<Entry>) {
    if stored.read_for_index(@lowerings).event is :limit_lowered(_) { @lowerings.add(key.0) }
  }
}

// This goes by the history, which is all that earlier releases saved of it.
pub fn State.was_lowered(self, hall_id: Str) -> Bool {
  @history.count_by(it => it.lowerings, hall_id) > 0
}

// A sale counts as if it had been approved. This reads every plan, so it's only for the rare change
// to someone's name.
pub fn State.is_on_approved_plan(self, user_id: Str) -> Bool {
  @approved_plans.all().values().any(approved => approved.plan.exhibitors().has(user_id))
    or @halls.all().values().any(hall => hall.plan.exhibitors().has(user_id))
}

pub const database = saved_state.Database<State>.new()

// Users sign in with an email address that they've shown is theirs. Their session is in a cookie.
pub const store_options: saved_state.Options = saved_state.Options {
  members: members.Options {
    token_transport: :cookie,
    names: :confirmed_emails,
    // So that an admin who leaves can be removed by another.
    top_role: Role.admin.rank(),
  },
}

pub State is saved_state.Stored {
  keeps_members = true
  keeps_jobs = true
  staff_role = Role.sales.rank()  // The lowest rank for an export that takes `Staff`.

  // This runs after every change, whichever mutation, job or sign-up made it. If a rule is broken,
  // nothing is saved. state.tests breaks each one on purpose.
  fn rules(before: State, after: State, edit tx: saved_state.Tx) {
    State { names, halls, approved_plans, history } = after
    role = roles.with_rank(tx.role)

    only_own_name = names.all_changes(before.names, (member_id, _, _) => member_id == tx.user_id)
    tx.guard_rule(
      "only those who invite people can set someone else's name",
      only_own_name or roles.may(role, :invite),
    )

    // A plan only saves ids, so this is another way to rewrite one.
    are_names_kept = names.all_changes(before.names, (member_id, was, _) => {
      was is none or not before.is_on_approved_plan(member_id)
    })

    kept_names = tx.keeps_rule("a name that's on an approved plan never changes", are_names_kept)
    proved require kept_names

    kept_corners = tx.keeps_rule(
      "a corner is never lost or changed without its own exhibitor's consent",
      halls.all_changes(
        before.halls,
        (_, was, now) => hall_rules.takes_no_corner_unasked(was, now),
      ),
    )
    proved require kept_corners

    are_owners_enabled = halls.all_changes(
      before.halls,
      (_, was, now) => hall_rules.takes_no_corner_from_disabled(was, now, tx.members),
    )

    kept_disabled =
      tx.keeps_rule("an exhibitor who is disabled never loses a corner", are_owners_enabled)
    proved require kept_disabled

    kept_answers = tx.keeps_rule(
      "nobody answers for an exhibitor but that exhibitor",
      halls.all_changes(
        before.halls,
        (_, was, now) => hall_rules.adds_only_own_answers(was, now, tx.user_id),
      ),
    )
    proved require kept_answers

    kept_edits = tx.keeps_rule(
      "editing a revision cancels its answers",
      halls.all_changes(
        before.halls,
        (_, was, now) => hall_rules.cancels_answers_if_edited(was, now),
      ),
    )
    proved require kept_edits

    kept_approval = tx.keeps_rule(
      "a plan only changes by a sale, or when the fire officer approves its revision",
      halls.all_changes(
        before.halls,
        (_, was, now) => hall_rules.changes_plan_by_approval_or_sale(was, now, role),
      ),
    )
    proved require kept_approval

    kept_objections = tx.keeps_rule(
      "an answer stands until staff end the review",
      halls.all_changes(before.halls, (_, was, now) => hall_rules.keeps_answers(was, now, role)),
    )
    proved require kept_objections

    kept_limit = tx.keeps_rule(
      "only the fire officer changes the allowed walk, and only downward",
      halls.all_changes(
        before.halls,
        (_, was, now) => hall_rules.never_loosens_limit(was, now, role),
      ),
    )
    proved require kept_limit

    kept_drawing = tx.keeps_rule(
      "only sales staff and admins draw",
      halls.all_changes(
        before.halls,
        (_, was, now) => hall_rules.is_drawn_by_sales(was, now, role),
      ),
    )
    proved require kept_drawing

    kept_halls = tx.keeps_rule(
      "a hall that has an approved plan is never deleted",
      halls.all_changes(before.halls, (_, was, now) => hall_rules.keeps_approved_hall(was, now)),
    )
    proved require kept_halls

    are_halls_left_alone = halls.all_changes(before.halls, (id, was, now) => {
      hall_rules.is_named_by_its_keeper(was, now, before.was_lowered(id), role)
    })

    kept_keepers = tx.keeps_rule(
      "the fire officer renames or deletes a hall that they've ruled on, and sales any other",
      are_halls_left_alone,
    )
    proved require kept_keepers

    are_lowerings_recorded = halls.all_changes(before.halls, (id, was, now) => {
      (some(earlier), some(later)) = (was, now) else return true
      later.walk_limit == earlier.walk_limit or after.was_lowered(id)
    })

    kept_lowerings =
      tx.keeps_rule("a lowered allowed walk is in the history", are_lowerings_recorded)
    proved require kept_lowerings

    kept_versions = tx.keeps_rule(
      "a hall's version never repeats",
      halls.all_changes(before.halls, (_, was, now) => hall_rules.never_repeats_version(was, now)),
    )
    proved require kept_versions

    kept_rounds = tx.keeps_rule(
      "an exhibitor's round counts the reviews that have asked them",
      halls.all_changes(before.halls, (_, was, now) => hall_rules.counts_rounds(was, now)),
    )
    proved require kept_rounds

    kept_numbers = tx.keeps_rule(
      "a corner's answers are numbered in order",
      halls.all_changes(before.halls, (_, was, now) => hall_rules.numbers_answers(was, now)),
    )
    proved require kept_numbers

    kept_exhibitors = tx.keeps_rule(
      "an exhibitor changes nothing in a hall but answers",
      halls.all_changes(
        before.halls,
        (_, was, now) => hall_rules.exhibitor_only_answers(was, now, role),
      ),
    )
    proved require kept_exhibitors

    are_plans_kept = approved_plans.all_changes(before.approved_plans, (key, was, now) => {
      (none, some(approved), some(hall)) = (was, now, halls.get(key.0)) else return false
      role == :fire_officer
        and approved.officer_id == tx.user_id
        and key.1 == hall.approvals
        and approved.plan == hall.plan
        and approved.walk_limit == hall.walk_limit
    })

    kept_plans = tx.keeps_rule("an approved plan is kept as it was approved", are_plans_kept)
    proved require kept_plans

    are_approvals_filed = halls.all_changes(before.halls, (id, was, now) => {
      hall = now else return true
      hall.approvals == (was?.approvals else 0)
        or (approved_plans.get((id, hall.approvals)) is some(filed) and filed.plan == hall.plan)
    })

    kept_filing = tx.keeps_rule("each approval adds to the approved plans", are_approvals_filed)
    proved require kept_filing

    is_history_kept = history.all_changes(before.history, (key, was, now) => match (was, now) {
      (none, some(entry)) => entry.owner == tx.user_id and halls.has(key.0)
      (_, none) => not halls.has(key.0)
      else => false
    })

    kept_history =
      tx.keeps_rule("a hall's history is only added to, and in one's own name", is_history_kept)
    proved require kept_history

    is_history_bounded = role is not :exhibitor
      or history.all_changes(before.history, (key, _, _) => {
        hall_rules.uses_up_an_answer(before.halls.get(key.0), halls.get(key.0))
      })

    kept_bound = tx.keeps_rule("an exhibitor can't fill a hall's history", is_history_bounded)
    proved require kept_bound

    is_history_removed = halls.all_changes(
      before.halls,
      (id, _, now) => now is not none or history.count_under(id) == 0,
    )
    kept_tidy = tx.keeps_rule("a deleted hall leaves no history behind", is_history_removed)
    proved require kept_tidy
  }

  // A new release also tests this on the halls that it starts with.
  fn invariants(before: State, after: State, edit checks: saved_state.Checks) {
    are_safe = after.halls.all_new_values(
      before.halls,
      hall => (hall.plan, hall.walk_limit),
      ((plan, limit)) => walks.failing(plan, limit).is_empty(),
    )
    kept_walks =
      checks.keeps_rule("every booth in an approved plan is within reach of an exit", are_safe)
    proved require kept_walks

    // A proof starts from any row at all, so this lets off one that was already wrong. None is,
    // since at a start every row counts as new.
    are_asked = after.halls.all_changes(before.halls, (_, was, now) => {
      hall_rules.has_only_asked_answers(now) or not hall_rules.has_only_asked_answers(was)
    })

    kept_questions = checks.keeps_rule("every answer is from someone who is being asked", are_asked)
    proved require kept_questions

    // This lets off a row that was already wrong in the same way.
    are_whole = after.halls.all_changes(before.halls, (_, was, now) => {
      hall_rules.has_whole_booths(now) or not hall_rules.has_whole_booths(was)
    })

    kept_booths = checks.keeps_rule("every booth is one whole rectangle", are_whole)
    proved require kept_booths
  }
}
