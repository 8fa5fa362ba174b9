// Small pictures of a plan, for cards.
import ../../share/booth { Booth }
import ../../share/plan { Plan, someone_else, Spot, Square }

pub view Thumbnail(plan: Plan) {
  <svg class="whole" viewBox="-0.15 -0.15 {plan.columns}.3 {plan.rows}.3" aria-hidden="true">
    <Squares plan={plan} spots={plan.squares.keys()}/>
  </svg>
}

// A square part of the floor, which may reach past the walls.
pub data Frame { column: Int, row: Int, size: Int }

// There has to be at least one booth. The frame has all of them, and a square to spare on each
// side.
pub fn frame_around(booths: [Booth]) -> Frame {
  ends = booths.flat_map(booth => [booth.top_left(), booth.bottom_right()].list())
  (columns, rows) = (ends.map(it => it.column).sorted(), ends.map(it => it.row).sorted())
  last = ends.size - 1
  (width, depth) = (columns[last] - columns[0] + 3, rows[last] - rows[0] + 3)
  size = max(width, depth)
  Frame { column: columns[0] - 1 - (size - width) / 2, row: rows[0] - 1 - (size - depth) / 2, size }
}

pub view CloseUp(plan: Plan, frame: Frame, ringed: [Booth], caption: Str) {
  live near = plan.squares.keys().filter(spot => {
    0 <= spot.column - frame.column < frame.size and 0 <= spot.row - frame.row < frame.size
  })

  <figure>
    <svg viewBox="{frame.column} {frame.row} {frame.size} {frame.size}" aria-hidden="true">
      <Squares plan={plan} spots={@near}/>
      for booth in ringed key booth {
        <rect
          class="ring"
          x={booth.column}
          y={booth.row}
          width={booth.width}
          height={booth.depth}
          rx="0.15"
        />
      }
    </svg>
    <figcaption>{caption}</figcaption>
  </figure>
}

// A joined booth is drawn whole, if any of its squares is among `spots`.
view Squares(plan: Plan, spots: [Spot]) {
  <rect class="floor" width={plan.columns} height={plan.rows}/>
  for outline in Set.of(spots.map(spot => plan.outline_at(spot))).keys() key outline {
    if plan.at(outline.top_left()) is some(square) and square is not :aisle {
      <rect
        class={class_of(square)}
        x={F64(outline.column) + 0.06}
        y={F64(outline.row) + 0.06}
        width="{outline.width - 1}.88"
        height="{outline.depth - 1}.88"
        rx={if square is :pillar { 0.44 } else { 0.12 }}
      />
    }
  }
}

pub fn class_of(square: Square) -> Literal {
  match square {
    :aisle => "aisle"
    :pillar => "pillar"
    :exit => "exit"
    :free_booth | :joined_booth(_, none) => "free"
    :assigned_booth(id) | :joined_booth(_, some(id)) => if id == someone_else {
      "someone-elses"
    } else {
      "assigned"
    }
  }
}
