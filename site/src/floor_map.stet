// A plan as a grid, where people pick a square to see its walk, and where sales staff draw.
import icons { Icon }
import page
import ../../share/booth { Booth }
import ../../share/plan { column_letter, Spot }
import ./survey { initials, Survey, Tile }
import ./thumbnail { class_of }

// `on.press` comes when the pointer goes down on a square, `on.sweep` as it's dragged, and
// `on.release` when it lifts. Enter or Space is a press and a release on the selected square. The
// arrows drag while Shift is held, and then Enter or Space releases, and Escape cancels.
pub view FloorMap(
  survey: Survey,
  label: Str,
  edit selected: Spot?,
  changed: [Spot] = [],
  losing: [Booth] = [],
  is_drawing: Bool = false,
  is_refused: Bool = false,
  on.press: Spot,
  on.sweep: Spot,
  on.release,
  on.cancel,
) {
  var id = page.uuid()
  var drag: Drag? = none
  live route = if @selected is some(spot) { survey.route(spot) } else { [] }
  live is_held_by_keys = @drag?.is_by_keys == true
  live is_held_by_pointer = @drag?.is_by_keys == false

  fn press(spot: Spot, is_by_keys: Bool) {
    @selected = spot
    @drag = Drag { from: spot, is_by_keys }
    on.press(spot)
  }

  fn sweep(event: PointerEvent) {
    if not (@is_held_by_pointer and is_drawing) { return }
    spot = pointed_at(event, top_left, survey.plan.columns, survey.plan.rows)
    if @selected == some(spot) { return }
    @selected = spot
    on.sweep(spot)
  }

  fn release() {
    on.release()
    @drag = none
  }

  fn cancel() {
    on.cancel()
    @drag = none
  }

  fn use_key(event: KeyEvent) {
    if arrow(event.key) is some((right, down)) {
      if not event.shift and @is_held_by_keys { cancel() }
      if event.shift and is_drawing and @drag is none {
        press(copy (@selected else top_left), true)
      }

      next = if @selected is some(spot) { spot.moved(right, down) } else { top_left }
      if next is some(spot) and survey.plan.at(spot) is not none {
        @selected = spot
        if @is_held_by_keys { on.sweep(spot) }
        Window.scroll_into_view(square_id(@id, survey, spot))
      }
    } else if event.key is "Enter" | " " {
      if not @is_held_by_keys { press(copy (@selected else top_left), true) }
      release()
    } else if event.key == "Escape" and @drag is not none {
      cancel()
    } else {
      return
    }

    event.prevent_default()
  }

  <div class="scroller">
    <div class="map" style.--columns={survey.plan.columns} style.--rows={survey.plan.rows}>
      <Rulers survey={survey} selected={@selected}/>
      <div class="floor">
        <div
          role="grid"
          tabindex="0"
          class.drawing={is_drawing}
          aria-label={label}
          aria-activedescendant={if @selected is some(spot) { square_id(@id, survey, spot) }}
          on.keydown={use_key(event)}
          // With this the grid keeps the pointer, even when a drag leaves it.
          on.pointerdown={}
          on.pointermove={sweep(event)}
          on.pointerup={if @is_held_by_pointer { release() }}
          on.pointercancel={if @is_held_by_pointer { release() }}
          on.blur={if @is_held_by_keys { cancel() }}
        >
          for row in 0..survey.plan.rows {
            <div role="row">
              for tile in survey.row(row) {
                <Cell
                  id={square_id(@id, survey, tile.spot)}
                  tile={tile}
                  selected={
                    if @selected is some(spot) and tile.outline.has(spot) { spot } else { none }
                  }
                  is_changed={changed.has(tile.spot)}
                  is_losing={losing.any(booth => booth.overlaps(tile.outline))}
                  on.pointerdown={
                    if event.button == 0 {
                      press(
                        pointed_at(event, tile.spot, tile.outline.width, tile.outline.depth),
                        false,
                      )
                    }
                  }
                />
              }
            </div>
          }
        </div>
        if @route.size > 1 { <RouteLine survey={survey} route={@route}/> }
        if is_drawing and (@drag, @selected) is (some(held), some(to)) and held.from != to {
          <DragOutline survey={survey} from={held.from} to={to} is_refused={is_refused}/>
        }
      </div>
    </div>
  </div>
}

data Drag { from: Spot, is_by_keys: Bool }

// The square that's under the pointer, in an element of this size whose top left square is `first`.
fn pointed_at(event: PointerEvent, first: Spot, columns: Int, rows: Int) -> Spot {
  across = (event.x / event.width * F64(columns)).floor().to_int_clamped(0, columns - 1)
  down = (event.y / event.height * F64(rows)).floor().to_int_clamped(0, rows - 1)
  Spot { column: first.column + across, row: first.row + down }
}

// All the squares of a joined booth are in one cell.
fn square_id(map_id: Str, survey: Survey, spot: Spot) -> HtmlName {
  outline = survey.plan.outline_at(spot)
  "square-{map_id}-{outline.column}-{outline.row}"
}

const top_left = Spot { column: 0, row: 0 }

table arrow(key: Str) -> (i8, i8)? {
  "ArrowLeft"  => (-1, 0)
  "ArrowRight" => (1, 0)
  "ArrowUp"    => (0, -1)
  "ArrowDown"  => (0, 1)
  else         => none
}

view Rulers(survey: Survey, selected: Spot?) {
  <div class="letters" aria-hidden="true">
    for column in 0..survey.plan.columns {
      <span class.current={selected?.column == column}>{column_letter(column)}</span>
    }
  </div>
  <div class="numbers" aria-hidden="true">
    for row in 0..survey.plan.rows {
      <span class.current={selected?.row == row}>"{row + 1}"</span>
    }
  </div>
}

// `selected` is the picked square, if that's one of the tile's.
view Cell(tile: Tile, selected: Spot?, is_changed: Bool, is_losing: Bool, ...div) {
  (width, depth) = (tile.outline.width, tile.outline.depth)
  is_joined = not tile.outline.is_single()

  <div
    role="gridcell"
    class="cell {class_of(tile.square)}"
    class.corner={tile.is_corner}
    class.out-of-reach={tile.is_out_of_reach}
    class.changed={is_changed}
    class.losing={is_losing}
    class.joined={is_joined}
    style.--width={if is_joined { width }}
    style.--depth={if is_joined { depth }}
    aria-colspan={if is_joined { width }}
    aria-rowspan={if is_joined { depth }}
    aria-colindex={tile.spot.column + 1}
    aria-selected={selected is not none}
    aria-label={tile.description()}
    data-tip={tile.exhibitor}
    ...
  >
    if tile.square is :exit { <Icon name={icons.door_open}/> }
    if tile.exhibitor is some(name) { <b>{initials(name)}</b> }
    if tile.square.is_booth() {
      <small>
        if tile.walk is some(length) { "{length}" } else { "✕" }
      </small>
    }
    if is_joined and selected is some(spot) {
      <span
        class="cursor"
        style.--across={spot.column - tile.spot.column}
        style.--down={spot.row - tile.spot.row}
      ></span>
    }
  </div>
}

view DragOutline(survey: Survey, from: Spot, to: Spot, is_refused: Bool) {
  <svg class="drag" viewBox="0 0 {survey.plan.columns} {survey.plan.rows}" aria-hidden="true">
    <rect
      class.refused={is_refused}
      x={min(from.column, to.column)}
      y={min(from.row, to.row)}
      width={(from.column - to.column).abs() + 1}
      height={(from.row - to.row).abs() + 1}
    />
  </svg>
}

// The line runs from edge to edge, so that it doesn't cover what's on its first and last squares.
// In a joined booth it starts from the middle of a square, to show which is the worst placed.
view RouteLine(survey: Survey, route: [Spot]) {
  last = route.size - 1
  middles = route[..last].map(spot => "{spot.column},{spot.row}")
  is_from_joined = not survey.plan.outline_at(route[0]).is_single()
  start = if is_from_joined { middles[0] } else { edge_between(route[0], route[1]) }
  points = [start] + middles[1..] + [edge_between(route[last - 1], route[last])]

  <svg
    class="route"
    viewBox="-0.5 -0.5 {survey.plan.columns} {survey.plan.rows}"
    aria-hidden="true"
  >
    <polyline class.too-long={last > survey.limit} points={points.join(" ")}/>
  </svg>
}

fn edge_between(a: Spot, b: Spot) -> Text {
  "{F64(a.column + b.column) / 2.0},{F64(a.row + b.row) / 2.0}"
}

pub view Legend(shows_changes: Bool = false, is_for_exhibitor: Bool = false) {
  <ul class="legend">
    <li><span class="cell free"></span>"Free"</li>
    <li>
      <span class="cell assigned"></span>if is_for_exhibitor { "Yours" } else { "Assigned" }
    </li>
    if is_for_exhibitor {
      <li><span class="cell someone-elses"></span>"Another exhibitor's"</li>
    }
    <li><span class="cell free corner"></span>"Corner"</li>
    <li><span class="cell pillar"></span>"Pillar"</li>
    <li><span class="cell exit"></span>"Exit"</li>
    <li><span class="cell aisle out-of-reach"></span>"Too far for a booth"</li>
    if shows_changes {
      <li><span class="cell free out-of-reach"></span>"Fails"</li>
      <li><span class="cell aisle changed"></span>"Changed"</li>
      <li><span class="cell assigned losing"></span>"Corner lost or changed"</li>
    }
    <li>"A booth's number is its walk to an exit."</li>
  </ul>
}
