// Small pictures of a plan, for cards.
import ../../share/booth { Booth }
import ../../share/plan { Plan, someone_else, Spot, Square }

pub view Thumbnail(plan: Plan) {
  <svg class="whole" viewBox="-0.15 -0.15 {plan.columns}.3 {plan.rows}.3" aria-hidden="true">
    <Squares plan={plan} spots={plan.squares.keys()}/>
  </svg>
}

// One square and the eight around it.
pub view CloseUp(plan: Plan, middle: Spot, caption: Str) {
  live near = plan.squares.keys().filter(spot => {
    (spot.column - middle.column).abs() <= 1 and (spot.row - middle.row).abs() <= 1
  })

  <figure>
    <svg viewBox="{middle.column - 1} {middle.row - 1} 3 3" aria-hidden="true">
      <Squares plan={plan} spots={@near}/>
      <rect class="ring" x={middle.column} y={middle.row} width="1" height="1" rx="0.15"/>
    </svg>
    <figcaption>{caption}</figcaption>
  </figure>
}

// A joined booth is drawn whole, if any of its squares is among `spots`.
view Squares(plan: Plan, spots: [Spot]) {
  <rect class="floor" width={plan.columns} height={plan.rows}/>
  for outline in Set.of(spots.map(spot => plan.outline_at(spot))).keys() key outline {
    if plan.at(outline.top_left()) is some(square) and square is not :aisle {
      <rect
        class={class_of(square)}
        x={F64(outline.column) + 0.06}
        y={F64(outline.row) + 0.06}
        width="{outline.width - 1}.88"
        height="{outline.depth - 1}.88"
        rx={if square is :pillar { 0.44 } else { 0.12 }}
      />
    }
  }
}

pub fn class_of(square: Square) -> Literal {
  match square {
    :aisle => "aisle"
    :pillar => "pillar"
    :exit => "exit"
    :free_booth | :joined_booth(_, none) => "free"
    :assigned_booth(id) | :joined_booth(_, some(id)) => if id == someone_else {
      "taken"
    } else {
      "assigned"
    }
  }
}
