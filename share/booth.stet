// The rectangle of squares that a booth takes up, and its sides.
import ./plan { Column, Labeled, max_columns, max_rows, Row, Spot }

pub const max_length = 6

pub type Length = Int where 1 <= it <= max_length

// `column` and `row` are its top left square's. Earlier releases saved a booth as a Spot, which is
// read as a Booth of one square.
pub data Booth { column: Column, row: Row, width: Length = 1, depth: Length = 1 }
  where column + width <= max_columns and row + depth <= max_rows

pub fn Booth.single(spot: Spot) -> Booth { Booth { column: spot.column, row: spot.row } }

// The booth that has these two opposite corners, or none if it would be too large.
pub fn Booth.between(a: Spot, b: Spot) -> Booth? {
  Booth {
    column: min(a.column, b.column),
    row: min(a.row, b.row),
    width: try Length.of((a.column - b.column).abs() + 1),
    depth: try Length.of((a.row - b.row).abs() + 1),
  }
}

pub fn Booth.top_left(self) -> Spot { Spot { column: @column, row: @row } }

pub fn Booth.bottom_right(self) -> Spot {
  Spot { column: @column + @width - 1, row: @row + @depth - 1 }
}

pub fn Booth.is_single(self) -> Bool { @width == 1 and @depth == 1 }

// As in "C4" or "C3–E5".
pub Booth is Labeled {
  fn label(self) -> Text {
    first = @top_left().label()
    if @is_single() { first } else { "{first}–{@bottom_right().label()}" }
  }
}

// As in "3 by 2", where the width comes first.
pub fn Booth.size_words(self) -> Text { "{@width} by {@depth}" }

pub fn Booth.has(self, spot: Spot) -> Bool {
  @column <= spot.column < @column + @width and @row <= spot.row < @row + @depth
}

pub fn Booth.covers(self, other: Booth) -> Bool {
  @has(other.top_left()) and @has(other.bottom_right())
}

pub fn Booth.overlaps(self, other: Booth) -> Bool {
  max(@column, other.column) < min(@column + @width, other.column + other.width)
    and max(@row, other.row) < min(@row + @depth, other.row + other.depth)
}

pub fn Booth.spots(self) -> List<Spot> {
  claim every spot: Spot { result.has(spot) == @has(spot) }

  plan.rectangle(@top_left(), @bottom_right())
}

pub fn Booth.any_spot(self, test: fn(Spot) -> Bool) -> Bool {
  claim result == any spot: Spot { @has(spot) and test(spot) }

  @spots().any(test)
}

// `across` and `down` are the step that leaves a booth by that side.
pub table Side | across: i8 | down: i8 {
  top          | 0          | -1
  left         | -1         | 0
  right        | 1          | 0
  bottom       | 0          | 1
}

// The square is just outside the booth, against this side.
pub spec fn Booth.faces(self, side: Side, spot: Spot) -> Bool {
  is_in_its_columns = @column <= spot.column < @column + @width
  is_in_its_rows = @row <= spot.row < @row + @depth
  match side {
    :top => is_in_its_columns and spot.row == @row - 1
    :left => is_in_its_rows and spot.column == @column - 1
    :right => is_in_its_rows and spot.column == @column + @width
    :bottom => is_in_its_columns and spot.row == @row + @depth
  }
}

// There are none if that side is on the edge of the largest grid.
pub fn Booth.spots_facing(self, side: Side) -> List<Spot> {
  claim every spot: Spot { result.has(spot) == @faces(side, spot) }

  (first, last) = (@top_left(), @bottom_right())
  from = if side is :top | :left { first } else { last }
  to = if side is :top | :right {
    Spot { column: last.column, row: first.row }
  } else {
    Spot { column: first.column, row: last.row }
  }

  match (from.moved(side.across, side.down), to.moved(side.across, side.down)) {
    (some(a), some(b)) => plan.rectangle(a, b)
    else => []
  }
}
