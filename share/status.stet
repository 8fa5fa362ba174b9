// Where a hall's revision stands. `tone` is the class of its badge.

pub table Status | title: Str               | tone: Literal {
  unplanned      | "No plan yet"            | "quiet"
  settled        | "Approved"               | "success"
  draft          | "Draft"                  | "quiet"
  failing        | "Fails the exit check"   | "danger"
  awaiting       | "Waiting for exhibitors" | "warning"
  objected       | "An exhibitor objects"   | "danger"
  ready          | "With the fire officer"  | "primary"
}
