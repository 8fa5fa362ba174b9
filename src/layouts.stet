// What a new hall's first drawing can start from.
import ../share/plan { ColumnCount, Plan, RowCount, Spot, Square }

pub type Layout = blocks | bare

// A block is two booths wide and four deep, and these count the aisle beside it too.
const block_width = 3
const block_depth = 5

pub fn first_drawing(layout: Layout, columns: ColumnCount, rows: RowCount) -> Plan {
  claim every _, square in result.squares { square is not :joined_booth(_, _) }

  var plan = Plan.bare(columns, rows)
  if layout is :bare { return plan }
  for spot in plan.squares.keys() { plan.squares[spot] = among_blocks(spot, columns, rows) }
  plan
}

// An aisle runs along each wall, which has an exit where the aisle nearest its middle meets it.
fn among_blocks(spot: Spot, columns: ColumnCount, rows: RowCount) -> Square {
  is_by_side_wall = spot.column == 0 or spot.column == columns - 1
  is_by_end_wall = spot.row == 0 or spot.row == rows - 1
  if (is_by_end_wall and spot.column == middle_aisle(columns, block_width))
      or (is_by_side_wall and spot.row == middle_aisle(rows, block_depth)) {
    return :exit
  }

  is_between_blocks = spot.column % block_width == 0 or spot.row % block_depth == 0
  if is_by_side_wall or is_by_end_wall or is_between_blocks { :aisle } else { :free_booth }
}

fn middle_aisle(size: Int, spacing: Int) -> Int { (size - 1 + spacing) / (2 * spacing) * spacing }
