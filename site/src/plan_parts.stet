// What goes beside a map: the plan's figures, and the details of the square that's picked.
import ../../share/corners
import ../../share/plan { Plan, Spot }
import ../../share/walks
import ./survey { squares, Survey }

// If there's an `earlier` plan, each count says how it differs from that one's.
pub view Figures(survey: Survey, earlier: Plan? = none) {
  live plan = survey.plan

  <dl class="stats figures">
    <Count title="Booths" now={@plan.booths().size} was={earlier.map(it => it.booths().size)}/>
    <Count
      title="Assigned"
      now={@plan.assigned_booths().size}
      was={earlier.map(it => it.assigned_booths().size)}
    />
    <Count title="Corners" now={corners.count(@plan)} was={earlier.map(it => corners.count(it))}/>
    <div>
      <dt>"Longest walk"</dt>
      longest = walks.longest(@plan)
      <dd class.danger={longest is some(length) and length > survey.limit}>
        if longest is some(length) { "{length}" } else { "–" }
        <small>" of {survey.limit} allowed"</small>
      </dd>
    </div>
    <Count
      title="Booth squares"
      now={booth_squares(@plan)}
      was={earlier.map(it => booth_squares(it))}
    />
    <Count
      title="Assigned squares"
      now={@plan.exhibitors().size}
      was={earlier.map(it => it.exhibitors().size)}
    />
  </dl>
}

fn booth_squares(plan: Plan) -> Int { plan.squares.count((_, square) => square.is_booth()) }

view Count(title: Str, now: Int, was: Int?) {
  <div>
    <dt>{title}</dt>
    <dd>
      "{now}"
      if was is some(before) and before != now {
        <small>
          if now > before { " +{now - before}" } else { " −{before - now}" }
        </small>
      }
    </dd>
  </div>
}

pub view SquareDetails(survey: Survey, selected: Spot?, children: view()) {
  live tile = if selected is some(spot) { survey.tile(spot) } else { none }

  <section class="card stack" aria-label="Picked square">
    if @tile is some(tile) {
      <div class="facts">
        <h2>"{tile.title()} {tile.outline.label()}"</h2>
        if tile.square.is_booth() {
          <p>{tile.holder()}</p>
          <p
            class="status"
            class.danger={tile.is_out_of_reach}
            class.success={not tile.is_out_of_reach}
          >
            {tile.walk_words()}
            if tile.walk is some(length) and length > survey.limit {
              ", {length - survey.limit} too many"
            }
          </p>
        } else if tile.square is :aisle {
          <p class="muted">{tile.walk_words()}</p>
        }
      </div>
      children()
    } else {
      <p class="muted">"Pick a booth to see who has it, and its shortest walk to an exit."</p>
    }
  </section>
}
