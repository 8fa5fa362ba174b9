// A small picture of a plan, for a card.
import ../../share/plan { Plan, Square }

pub view Thumbnail(plan: Plan) {
  <svg viewBox="-0.15 -0.15 {plan.columns}.3 {plan.rows}.3" aria-hidden="true">
    <rect class="floor" width={plan.columns} height={plan.rows}/>
    for spot, square in plan.squares if square is not :aisle key spot {
      <rect
        class={class_of(square)}
        x={F64(spot.column) + 0.06}
        y={F64(spot.row) + 0.06}
        width="0.88"
        height="0.88"
        rx="0.12"
      />
    }
  </svg>
}

pub table class_of(square: Square) -> Literal {
  :aisle             => "aisle"
  :pillar            => "pillar"
  :exit              => "exit"
  :free_booth        => "free"
  :assigned_booth(_) => "assigned"
}
