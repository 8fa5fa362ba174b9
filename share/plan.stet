// A floor plan: a grid of squares, each of which is a booth, an aisle, a pillar or an exit.
import ./booth { Booth }

// Columns are named by a letter, which is where their limit comes from.
pub const max_columns = 26
pub const max_rows = 20

pub type ColumnCount = Int where 4 <= it <= max_columns, "Enter a width from 4 to 26 squares."
pub type RowCount = Int where 4 <= it <= max_rows, "Enter a depth from 4 to 20 squares."

pub type Column = Int where 0 <= it < max_columns
pub type Row = Int where 0 <= it < max_rows

// Where a square is, counting from the top left.
pub data Spot { column: Column, row: Row }

pub fn column_letter(column: Column) -> Text { "{Char(u8(65 + column))}" }

// A square or a booth, which people have a name for.
pub trait Labeled { label(self) -> Text }

// As in "C4".
pub Spot is Labeled {
  fn label(self) -> Text { "{column_letter(@column)}{@row + 1}" }
}

// Names every one in a sentence, as in "A1, B2 and C3". Use this where someone decides by it.
pub fn all_listed<T: Labeled>(places: [T]) -> Text { in_a_sentence(places.map(it => it.label())) }

// The same, but of a long list it names the first five.
pub fn listed<T: Labeled>(places: [T]) -> Text {
  if places.size <= 6 { return all_listed(places) }
  in_a_sentence(places[..5].map(it => it.label()) + ["{places.size - 5} more"])
}

pub fn in_a_sentence(take names: List<Text>) -> Text {
  last = names.pop() else return ""
  if names.is_empty() { last } else { "{names.join(", ")} and {last}" }
}

// Returns none if that would be off the largest grid.
pub fn Spot.moved(self, right: i8, down: i8) -> Spot? {
  Spot { column: try Column.of(@column + Int(right)), row: try Row.of(@row + Int(down)) }
}

// Two squares that share a side. Touching at a point doesn't count.
pub spec fn are_beside(a: Spot, b: Spot) -> Bool {
  (a.row == b.row and (a.column == b.column + 1 or b.column == a.column + 1))
    or (a.column == b.column and (a.row == b.row + 1 or b.row == a.row + 1))
}

pub fn Spot.neighbors(self) -> List<Spot> {
  claim every other: Spot { result.has(other) == are_beside(self, other) }

  var found = List<Spot>()
  if @moved(0, -1) is some(above) { found.push(above) }
  if @moved(-1, 0) is some(left) { found.push(left) }
  if @moved(1, 0) is some(right) { found.push(right) }
  if @moved(0, 1) is some(below) { found.push(below) }
  found
}

// The squares of the rectangle that has these two opposite corners, in reading order.
pub fn rectangle(a: Spot, b: Spot) -> List<Spot> {
  claim every spot: Spot {
    result.has(spot)
      == (min(a.column, b.column) <= spot.column <= max(a.column, b.column)
        and min(a.row, b.row) <= spot.row <= max(a.row, b.row))
  }

  var spots = List<Spot>()
  for row in min(a.row, b.row)..max(a.row, b.row) + 1 {
    for column in min(a.column, b.column)..max(a.column, b.column) + 1 {
      spots.push(Spot { column, row })
    }
  }

  spots
}

// A booth that has been assigned holds its exhibitor's account id. `free_booth` and
// `assigned_booth` are booths of one square. Each square of a larger one holds the same
// `joined_booth`, so any change to that booth is a change to all of its squares.
pub type Square =
  | aisle
  | pillar
  | exit
  | free_booth
  | assigned_booth(exhibitor: Text)
  | joined_booth(booth: Booth, exhibitor: Text?)

// What each square of this booth holds.
pub fn Square.of_booth(booth: Booth, exhibitor: Text?) -> Square {
  if not booth.is_single() { return :joined_booth(booth, exhibitor) }
  if exhibitor is some(id) { :assigned_booth(id) } else { :free_booth }
}

pub fn Square.is_booth(self) -> Bool {
  self is :free_booth | :assigned_booth(_) | :joined_booth(_, _)
}

pub fn Square.exhibitor(self) -> Text? {
  match self {
    :assigned_booth(exhibitor) => exhibitor
    :joined_booth(_, exhibitor) => exhibitor
    :aisle | :pillar | :exit | :free_booth => none
  }
}

// The squares are in reading order.
pub data Plan { columns: ColumnCount, rows: RowCount, squares: Map<Spot, Square> }

// A floor that's all aisle.
pub fn Plan.bare(columns: ColumnCount, rows: RowCount) -> Plan {
  claim every _, square in result.squares { square == :aisle }

  var squares = Map<Spot, Square>()
  for row in 0..rows {
    for column in 0..columns { squares[Spot { column, row }] = :aisle }
  }

  Plan { columns, rows, squares }
}

// Reads a plan that's drawn in text. "." is an aisle, "#" a pillar, "E" an exit and "o" a free
// booth. Any other letter is a booth that's assigned to the exhibitor with that id.
pub fn Plan.drawn(lines: [Str]) -> Plan {
  require 4 <= lines.size <= max_rows and 4 <= lines[0].size <= max_columns
  require lines.all(line => line.size == lines[0].size)

  var plan = Plan.bare(lines[0].size, lines.size)
  for row, line in lines {
    for column, byte in line.bytes { plan.squares[Spot { column, row }] = square_for(byte) }
  }

  plan
}

fn square_for(byte: u8) -> Square {
  match byte {
    '.' => :aisle
    '#' => :pillar
    'E' => :exit
    'o' => :free_booth
    else => :assigned_booth("{Char(byte)}")
  }
}

// Returns none beyond the walls. Test the result with `is some(:exit)` and not `== some(:exit)`,
// which Stet 56 takes to be true of any square when it runs in a page.
pub fn Plan.at(self, spot: Spot) -> Square? { @squares.get(spot) }

pub fn Plan.has_booth(self, spot: Spot) -> Bool { @at(spot) is some(square) and square.is_booth() }

pub fn Plan.exhibitor_at(self, spot: Spot) -> Text? {
  claim result == match @squares.get(spot) {
    some(:assigned_booth(id) | :joined_booth(_, some(id))) => some(id)
    else => none
  }

  try @at(spot).map(it => it.exhibitor())
}

// The booth that this square is part of.
pub fn Plan.booth_at(self, spot: Spot) -> Booth? {
  match try @at(spot) {
    :free_booth | :assigned_booth(_) => Booth.single(spot)
    :joined_booth(booth, _) => booth
    :aisle | :pillar | :exit => none
  }
}

// The plan has a booth of just this shape, in just this place.
pub fn Plan.has(self, booth: Booth) -> Bool { @booth_at(booth.top_left()) == booth }

// Returns none if the booth is free, or isn't in this plan.
pub fn Plan.exhibitor_of(self, booth: Booth) -> Text? {
  // The rules about corners go by this, and would all hold if it never found anyone.
  claim result == match @squares.get(booth.top_left()) {
    some(:assigned_booth(id)) if booth.width == 1 and booth.depth == 1 => some(id)
    some(:joined_booth(saved, exhibitor)) if saved == booth => exhibitor
    else => none
  }

  if @has(booth) { @exhibitor_at(booth.top_left()) } else { none }
}

// Every square of this booth is in the plan, and is part of just this booth, which is nobody's.
pub fn Plan.has_free(self, booth: Booth) -> Bool {
  claim result == every spot: Spot {
    if booth.has(spot) { @squares.get(spot) == some(Square.of_booth(booth, none)) }
  }

  booth.spots().all(spot => @at(spot) == some(Square.of_booth(booth, none)))
}

// A sale: one whole free booth goes to one exhibitor, and nothing else changes.
pub spec fn gives(before: Plan, after: Plan, booth: Booth, buyer: Text) -> Bool {
  (after.columns, after.rows) == (before.columns, before.rows) and every spot: Spot {
    if booth.has(spot) {
      before.squares.get(spot) == some(Square.of_booth(booth, none))
        and after.squares.get(spot) == some(Square.of_booth(booth, buyer))
    } else {
      after.squares.get(spot) == before.squares.get(spot)
    }
  }
}

pub fn Plan.with_sale(self, booth: Booth, buyer: Str) -> Plan {
  require @has_free(booth)
  claim gives(self, result, booth, buyer)

  var sold = copy self
  spots = booth.spots()
  for done, spot in spots {
    invariant every it: Spot {
      sold.squares.get(it)
        == if spots[..done].has(it) {
          some(Square.of_booth(booth, buyer))
        } else {
          @squares.get(it)
        }
    }

    sold.squares[spot] = Square.of_booth(booth, buyer)
  }

  sold
}

// Each booth once, in the reading order of their top left squares.
pub fn Plan.booths(self) -> List<Booth> {
  claim every booth: Booth { result.has(booth) == @has(booth) }

  @squares.keys().filter(spot => @begins_booth(spot)).map(spot => @outline_at(spot))
}

pub fn Plan.begins_booth(self, spot: Spot) -> Bool { @booth_at(spot)?.top_left() == spot }

pub fn Plan.booths_of(self, exhibitor: Str) -> List<Booth> {
  claim every booth: Booth { result.has(booth) == (@exhibitor_of(booth) == exhibitor) }

  @squares.keys()
    .filter(spot => @begins_booth(spot) and @exhibitor_at(spot) == exhibitor)
    .map(spot => @outline_at(spot))
}

pub fn Plan.assigned_booths(self) -> List<Booth> {
  @booths().filter(booth => @exhibitor_of(booth) is not none)
}

// The whole of the booth that this square is part of, or else just the square.
pub fn Plan.outline_at(self, spot: Spot) -> Booth { @booth_at(spot) else Booth.single(spot) }

// An exhibitor is listed once for each square that they have.
pub fn Plan.exhibitors(self) -> List<Text> { @squares.values().filter_map(it => it.exhibitor()) }

// The square isn't a piece of a joined booth whose other squares have become something else.
pub spec fn is_whole_at(plan: Plan, spot: Spot) -> Bool {
  some(:joined_booth(booth, exhibitor)) = plan.squares.get(spot) else return true
  booth.has(spot) and not booth.is_single() and every other: Spot {
    if booth.has(other) {
      plan.squares.get(other) == some(:joined_booth(booth, exhibitor))
    }
  }
}

pub spec fn is_whole(plan: Plan) -> Bool {
  every spot: Spot { is_whole_at(plan, spot) }
}

// The squares that are left of booths which aren't whole, in reading order.
pub fn Plan.torn_spots(self) -> List<Spot> {
  claim every spot: Spot { result.has(spot) == not is_whole_at(self, spot) }
  claim result.is_empty() == is_whole(self)

  // Each booth is gone over once, and not once for each of its squares.
  joined = Set.of(@squares.values().filter(square => square is :joined_booth(_, _)))
  torn = Set.of(joined.keys().filter(square => not @is_filled_with(square)))
  @squares.keys().filter(spot => {
    @at(spot) is some(square)
      and square is :joined_booth(booth, _)
      and (torn.has(square) or booth.is_single() or not booth.has(spot))
  })
}

fn Plan.is_filled_with(self, square: Square) -> Bool {
  claim result
    == (square is :joined_booth(booth, _) and every spot: Spot {
      if booth.has(spot) { @squares.get(spot) == some(square) }
    })

  square is :joined_booth(booth, _) and booth.spots().all(spot => @at(spot) == some(square))
}

// Each booth is one whole rectangle that overlaps no other, and is either all free or all one
// exhibitor's.
pub proof fn booths_are_whole(plan: Plan, booth: Booth, other: Booth, spot: Spot) {
  require is_whole(plan)
  claim (plan.booth_at(spot) == booth) == (plan.has(booth) and booth.has(spot))
  claim if plan.has(booth) and booth.has(spot) {
    plan.exhibitor_at(spot) == plan.exhibitor_of(booth)
      and if plan.has(other) and other.has(spot) { other == booth }
  }
}

// Stands for any exhibitor but the one who is looking. No account has this id.
pub const someone_else = "?"

pub spec fn square_seen_by(plan: Plan, spot: Spot, viewer: Text) -> Square? {
  match plan.squares.get(spot) {
    some(:assigned_booth(id)) if id != viewer => some(:assigned_booth(someone_else))
    some(:joined_booth(booth, some(id))) if id != viewer => some(:joined_booth(booth, someone_else))
    square => square
  }
}

// This is `plan` with the other exhibitors' names hidden, and nothing else changed.
pub spec fn Plan.shows(self, plan: Plan, viewer: Text) -> Bool {
  @columns == plan.columns
    and @rows == plan.rows
    and identical(@squares.keys(), plan.squares.keys())
    and every spot: Spot { @squares.get(spot) == square_seen_by(plan, spot, viewer) }
}

// The same plan, without a sign of who has any booth but the viewer's own.
pub fn Plan.as_seen_by(self, viewer: Str) -> Plan {
  claim every _, square in result.squares {
    if square.exhibitor() is some(id) { id == viewer or id == someone_else }
  }

  claim result.shows(self, viewer)

  var squares = Map<Spot, Square>()
  for spot, square in @squares {
    squares[spot] = match square {
      :assigned_booth(id) if id != viewer => :assigned_booth(someone_else)
      :joined_booth(booth, some(id)) if id != viewer => :joined_booth(booth, someone_else)
      else => square
    }
  }

  Plan { columns: @columns, rows: @rows, squares }
}
