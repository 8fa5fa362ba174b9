import ../share/walks

test "blocks of booths have aisles round them, and an exit in each wall" {
  expect first_drawing(:blocks, 7, 8) == Plan.drawn([
    "...E...",
    ".oo.oo.",
    ".oo.oo.",
    ".oo.oo.",
    ".oo.oo.",
    "E.....E",
    ".oo.oo.",
    "...E...",
  ])
}

test "at any size, every booth in a block has a way out" (columns: ColumnCount, rows: RowCount) {
  plan = first_drawing(:blocks, columns, rows)
  expect not plan.booths().is_empty() and walks.failing(plan, 99).is_empty()
}
