// A plan as a grid, where people pick a square to see its walk, and where sales staff draw.
import icons { Icon }
import page
import ../../share/booth { Booth }
import ../../share/plan { column_letter, Spot }
import ./survey { initials, Survey, Tile }
import ./thumbnail { class_of }

// `on.press` comes when the pointer goes down on a square, `on.sweep` as it's dragged, and
// `on.release` when it lifts. Enter or Space is a press and a release on the selected square.
pub view FloorMap(
  survey: Survey,
  label: Str,
  edit selected: Spot?,
  changed: [Spot] = [],
  losing: [Booth] = [],
  is_drawing: Bool = false,
  on.press: Spot,
  on.sweep: Spot,
  on.release,
) {
  var id = page.uuid()
  var is_pressed = false
  live route = if @selected is some(spot) { survey.route(spot) } else { [] }

  fn press(spot: Spot) {
    @selected = spot
    @is_pressed = true
    on.press(spot)
  }

  fn sweep(event: PointerEvent) {
    if not (@is_pressed and is_drawing) { return }
    (columns, rows) = (survey.plan.columns, survey.plan.rows)
    spot = Spot {
      column: (event.x / event.width * F64(columns)).floor().to_int_clamped(0, columns - 1),
      row: (event.y / event.height * F64(rows)).floor().to_int_clamped(0, rows - 1),
    }

    if @selected == some(spot) { return }
    @selected = spot
    on.sweep(spot)
  }

  fn release() {
    if @is_pressed { on.release() }
    @is_pressed = false
  }

  fn use_key(event: KeyEvent) {
    if arrow(event.key) is some((right, down)) {
      next = if @selected is some(spot) { spot.moved(right, down) } else { top_left }
      if next is some(spot) and survey.plan.at(spot) is not none {
        @selected = spot
        Window.scroll_into_view(square_id(@id, spot))
      }
    } else if event.key is "Enter" | " " {
      press(copy (@selected else top_left))
      release()
    } else {
      return
    }

    event.prevent_default()
  }

  <div class="scroller">
    <div class="map" style.--columns={survey.plan.columns} style.--rows={survey.plan.rows}>
      <Rulers survey={survey} selected={@selected}/>
      <div class="floor">
        <div
          role="grid"
          tabindex="0"
          class.drawing={is_drawing}
          aria-label={label}
          aria-activedescendant={if @selected is some(spot) { square_id(@id, spot) }}
          on.keydown={use_key(event)}
          on.pointermove={sweep(event)}
          on.pointerup={release()}
          on.pointercancel={release()}
        >
          for row in 0..survey.plan.rows {
            <div role="row">
              for tile in survey.row(row) {
                <Cell
                  id={square_id(@id, tile.spot)}
                  tile={tile}
                  is_selected={@selected == some(tile.spot)}
                  is_changed={changed.has(tile.spot)}
                  is_losing={losing.any(booth => booth.has(tile.spot))}
                  on.pointerdown={if event.button == 0 { press(tile.spot) }}
                  // With this the cell keeps the pointer, even when a drag leaves the grid.
                  on.pointermove={}
                />
              }
            </div>
          }
        </div>
        if @route.size > 1 { <RouteLine survey={survey} route={@route}/> }
      </div>
    </div>
  </div>
}

fn square_id(map_id: Str, spot: Spot) -> HtmlName { "square-{map_id}-{spot.column}-{spot.row}" }

const top_left = Spot { column: 0, row: 0 }

table arrow(key: Str) -> (i8, i8)? {
  "ArrowLeft"  => (-1, 0)
  "ArrowRight" => (1, 0)
  "ArrowUp"    => (0, -1)
  "ArrowDown"  => (0, 1)
  else         => none
}

view Rulers(survey: Survey, selected: Spot?) {
  <div class="letters" aria-hidden="true">
    for column in 0..survey.plan.columns {
      <span class.current={selected?.column == column}>{column_letter(column)}</span>
    }
  </div>
  <div class="numbers" aria-hidden="true">
    for row in 0..survey.plan.rows {
      <span class.current={selected?.row == row}>"{row + 1}"</span>
    }
  </div>
}

view Cell(tile: Tile, is_selected: Bool, is_changed: Bool, is_losing: Bool, ...div) {
  <div
    role="gridcell"
    class="cell {class_of(tile.square)}"
    class.corner={tile.is_corner}
    class.out-of-reach={tile.is_out_of_reach}
    class.changed={is_changed}
    class.losing={is_losing}
    aria-selected={is_selected}
    aria-label={tile.description()}
    data-tip={tile.exhibitor}
    ...
  >
    if tile.square is :exit { <Icon name={icons.door_open}/> }
    if tile.exhibitor is some(name) { <b>{initials(name)}</b> }
    if tile.square.is_booth() {
      <small>
        if tile.walk is some(length) { "{length}" } else { "✕" }
      </small>
    }
  </div>
}

// The line runs from edge to edge, so that it doesn't cover what's on its first and last squares.
view RouteLine(survey: Survey, route: [Spot]) {
  last = route.size - 1
  middles = route[1..last].map(spot => "{spot.column},{spot.row}")
  points =
    [edge_between(route[0], route[1])] + middles + [edge_between(route[last - 1], route[last])]

  <svg
    class="route"
    viewBox="-0.5 -0.5 {survey.plan.columns} {survey.plan.rows}"
    aria-hidden="true"
  >
    <polyline class.too-long={last > survey.limit} points={points.join(" ")}/>
  </svg>
}

fn edge_between(a: Spot, b: Spot) -> Text {
  "{F64(a.column + b.column) / 2.0},{F64(a.row + b.row) / 2.0}"
}

pub view Legend(shows_changes: Bool = false, is_for_exhibitor: Bool = false) {
  <ul class="legend">
    <li><span class="cell free"></span>"Free"</li>
    <li>
      <span class="cell assigned"></span>if is_for_exhibitor { "Yours" } else { "Assigned" }
    </li>
    if is_for_exhibitor {
      <li><span class="cell taken"></span>"Another exhibitor's"</li>
    }
    <li><span class="cell free corner"></span>"Corner"</li>
    <li><span class="cell pillar"></span>"Pillar"</li>
    <li><span class="cell exit"></span>"Exit"</li>
    <li><span class="cell aisle out-of-reach"></span>"Too far for a booth"</li>
    if shows_changes {
      <li><span class="cell free out-of-reach"></span>"Fails"</li>
      <li><span class="cell aisle changed"></span>"Changed"</li>
      <li><span class="cell assigned losing"></span>"Loses its corner"</li>
    }
    <li>"A booth's number is its walk to an exit."</li>
  </ul>
}
