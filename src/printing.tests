// Scenes that lay each screen with a map out for paper. test/printing.py prints real sheets.
import test_tabs { BrowserTab, css }
import server/scenarios
import ../share/plan { ColumnCount, RowCount }
import ./main { play }
import ./page_helpers { square }
import ./show { new_hall, Show, show_without_hall }

with scenarios, test_tabs

// Letter and A4, both ways round, in pixels. The margins are half an inch, which is a little more
// than Chromium's.
const sheets = [(720, 960), (960, 720), (697, 1026), (1026, 697)]

// Acme is being asked for its corner, and the name is as wide as one can be.
fn show_to_print(columns: ColumnCount, rows: RowCount) -> Show {
  show = show_without_hall().with_hall(new_hall("W".repeat(60), columns, rows, walk_limit: 99))
  show.redraw(["A1 E", "C3 a"])
  show.send()
  show.approve()
  show.redraw(["C3 o"])
  show.send()
  show
}

fn expect_one_sheet(tab: BrowserTab, columns: Int, rows: Int) {
  tab.set_printing(true)
  for (width, height) in sheets {
    tab.resize(width, height)
    (name, floor) = (tab.bounding_box(css("h1")), tab.bounding_box(css(".map .floor")))
    expect 0.0 <= name.y < floor.y and floor.y + floor.height <= F64(height)
    expect 0.0 <= floor.x and floor.x + floor.width <= F64(width)
    expect not tab.overflows_horizontally(css("html, .scroller"))

    // The squares are still square, and large enough to read.
    cell = tab.bounding_box(square("B1"))
    expect (cell.width - cell.height).abs() < 1.0 and cell.width >= 20.0
    expect floor.width >= cell.width * F64(columns) and floor.height >= cell.height * F64(rows)
  }
}

test "every screen prints the whole map of any hall on its first sheet, under the hall's name" {
  set_time_limit(2m)
  play(() => {
    (columns, rows) = (each(4, 26), each(4, 12, 20))
    show = show_to_print(columns, rows)
    tab = show.staff_page(show.sam)
    expect_one_sheet(tab, columns, rows)
    tab.visit(show.address("/plan"))
    expect_one_sheet(tab, columns, rows)
    expect_one_sheet(show.exhibitor_page(show.acme), columns, rows)
  })
}
