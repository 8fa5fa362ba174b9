// Scenes that read the map back.
import test_tabs { BrowserTab, css }
import server/scenarios
import ./main { play }
import ./page_helpers { figures, square }
import ./show { island_show, largest_show, new_hall, show_without_hall }

// . . . E . . .
// . o o . o o .
// . o o . o o .
// . o o . o o .
// . o o . o o .
// E . . . . . E
// . o o . o o .
// . . . E . . .
fn open_blocks(walk_limit: Int) -> BrowserTab {
  blocks = new_hall("Blocks", columns: 7, rows: 8, walk_limit: walk_limit, layout: :blocks)
  show = show_without_hall().with_hall(blocks)
  show.staff_page(show.sam)
}

test "each booth shows its walk, and the corners and failures are marked"
    with scenarios, test_tabs {
  play(() => {
    tab = open_blocks(3)
    walks = tab.texts(css("[role=gridcell] small")).join("")
    expect walks == "3223" + "4334" + "3443" + "2332" + "2222"
    expect figures(tab) == ["20", "0", "12", "4 of 3 allowed", "20", "0"]
    expect tab.count(css("[role=gridcell].corner")) == 12
    expect tab.count(css("[role=gridcell].free.out-of-reach")) == 4
    expect tab.name_of(square("B3")) == "B3, Booth, Not assigned, 4 squares to an exit, fails"
    expect tab.name_of(square("B4")) == "B4, Booth, Not assigned, 3 squares to an exit"

    // A booth beside D4 would have a walk of 4, and one beside D3 a walk of 3.
    expect tab.attribute(square("D4"), "class") is some(names) and names.contains("out-of-reach")
    expect tab.attribute(square("D3"), "class") is some(near) and not near.contains("out-of-reach")
  })
}

test "picking a booth, by pointer or by keys, draws its route" with scenarios, test_tabs {
  play(() => {
    tab = open_blocks(3)
    tab.click(square("B3"))
    expect tab.texts(css(".facts")) == ["Booth B3 Not assigned 4 squares to an exit, 1 too many"]
    expect tab.attribute(css("polyline.too-long"), "points") == "0.5,2 0,2 0,3 0,4 0,4.5"

    tab.press_in(css("[role=grid]"), "up")
    tab.press("right")
    expect tab.texts(css(".facts")) == ["Corner booth C2 Not assigned 2 squares to an exit"]
    expect tab.count(css("polyline")) == 1 and tab.count(css("polyline.too-long")) == 0
  })
}

test "the arrow keys keep the picked square in sight, in a hall that's larger than the window"
    with scenarios, test_tabs {
  set_time_limit(2m)
  play(() => {
    show = largest_show()
    tab = show.staff_page(show.sam)
    tab.resize(500, 500)
    tab.press_in(css("[role=grid]"), "down")
    for (key, presses, label) in [
      ("right", 25, "Z1"),
      ("down", 19, "Z20"),
      ("left", 25, "A20"),
      ("up", 19, "A1"),
    ] {
      for _ in 0..presses { tab.press(key) }
      box = tab.bounding_box(square(label))
      expect 0.0 <= box.x <= 500.0 - box.width and 0.0 <= box.y <= 500.0 - box.height
      for bar in [".shell > header", ".shell nav"] {
        expect not box.overlaps(tab.bounding_box(css(bar)))
      }
    }
  })
}

// The tab shows the island plan, with these words for C3–E5.
fn expect_one_island(tab: BrowserTab, holder: Str) {
  expect tab.name_of(square("C3–E5"))
    == "C3–E5, Corner booth, {holder}, 8 squares to an exit from E5"
  expect tab.count(css("[role=gridcell]")) == 64 - 8
  expect tab.texts(css("[role=gridcell] small")) == ["8", "12"]
}

test "an island is one shape with one label and one walk, on the revision and on past plans"
    with scenarios, test_tabs {
  play(() => {
    show = island_show()
    tab = show.staff_page(show.fay)
    expect_one_island(tab, "Acme")
    expect tab.texts(css("[role=gridcell] b")) == ["AC", "BO"]
    expect figures(tab) == ["2", "2", "2", "12 of 12 allowed", "10", "10"]

    show.redraw(["G2–H3 o"])
    tab.reload()
    expect figures(tab) == ["3 +1", "2", "3 +1", "12 of 12 allowed", "14 +4", "10"]
    show.send()
    show.approve()
    tab.visit(show.address("/plan?number=1"))
    expect_one_island(tab, "Acme")
    expect tab.texts(css(".approvals li > span")) == ["3 booths", "2 booths"]
  })
}

test "an island is listed and counted once, and is one shape on a card" with scenarios, test_tabs {
  play(() => {
    show = island_show()
    tab = show.sam.open_tab("/")
    expect tab.has_text(css(".cards li"), "2 booths · 2 assigned · 2 corners")
    expect tab.count(css(".cards rect.assigned")) == 2
    expect tab.count(css(".cards rect.assigned[width='2.88'][height='2.88']")) == 1
    tab.visit(show.address("/booths"))
    expect tab.texts(css("tbody tr"))
      == ["C3–E5 3 by 3 Acme Corner 8 Passes", "G7 1 by 1 Bolt Corner 12 Passes"]
  })
}

test "an exhibitor sees another's island as one booth, with no name" with scenarios, test_tabs {
  play(() => {
    show = island_show()
    expect show.acme.open_tab("/").texts(css(".cards li")) == ["North Corner booth C3–E5"]
    tab = show.exhibitor_page(show.bolt)
    expect_one_island(tab, "Another exhibitor")
    expect tab.texts(css("[role=gridcell] b")) == ["BO"]
    expect not tab.received_text().contains(show.acme_id)
  })
}

test "an island covers just its squares, and any of them shows its worst-placed one's route"
    with scenarios, test_tabs {
  play(() => {
    show = island_show()
    show.redraw(["A8–F8 o", "G8–H8 o"])
    tab = show.staff_page(show.fay)
    [island, before, after, row_end] =
      ["C3–E5", "B2", "F6", "G8–H8"].map(it => tab.bounding_box(square(it))) else never
    expect (island.x - before.x - before.width).abs() < 4.0
    expect (island.y - before.y - before.height).abs() < 4.0
    expect (after.x - island.x - island.width).abs() < 4.0
    expect (after.y - island.y - island.height).abs() < 4.0
    expect (row_end.height - after.height).abs() < 6.0

    tab.click(square("C3–E5"))
    tab.press(each("up", "left"))
    expect tab.texts(css(".facts")) == ["Corner booth C3–E5 Acme 8 squares to an exit from E5"]
    expect tab.attribute(css("polyline"), "points") == "4,4 4,3 4,2 4,1 4,0 3,0 2,0 1,0 0.5,0"
  })
}
