// Scenes that read the map back.
import test_tabs { BrowserTab, css }
import server/scenarios
import ./halls { NewHall }
import ./main { play }
import ./people { invited }

// The square that has this label.
pub fn square(label: Str) -> Text { css("[role=gridcell][aria-label^='{label},']") }

pub fn figures(tab: BrowserTab) -> List<Text> { tab.texts(css(".figures dd")) }

// . . . E . . .
// . o o . o o .
// . o o . o o .
// . o o . o o .
// . o o . o o .
// E . . . . . E
// . o o . o o .
// . . . E . . .
fn open_blocks(walk_limit: Int) -> BrowserTab {
  (sam, _) = invited("sam", :sales)
  blocks = NewHall { name: "East", columns: 7, rows: 8, walk_limit, layout: :blocks }
  sam.open_tab("/halls/{sam.send(Server.halls.add(blocks))}")
}

test "each booth shows its walk, and the corners and failures are marked"
    with scenarios, test_tabs {
  play(() => {
    tab = open_blocks(3)
    walks = tab.texts(css("[role=gridcell] small")).join("")
    expect walks == "3223" + "4334" + "3443" + "2332" + "2222"
    expect figures(tab) == ["20", "0", "12", "4 of 3 allowed"]
    expect tab.count(css("[role=gridcell].corner")) == 12
    expect tab.count(css("[role=gridcell].free.out-of-reach")) == 4
    expect tab.name_of(square("B3")) == "B3, Booth, Not assigned, 4 squares to an exit, fails"
    expect tab.name_of(square("B4")) == "B4, Booth, Not assigned, 3 squares to an exit"

    // A booth beside D4 would have a walk of 4, and one beside D3 a walk of 3.
    expect tab.attribute(square("D4"), "class") is some(names) and names.contains("out-of-reach")
    expect tab.attribute(square("D3"), "class") is some(near) and not near.contains("out-of-reach")
  })
}

test "picking a booth, by pointer or by keys, draws its route" with scenarios, test_tabs {
  play(() => {
    tab = open_blocks(3)
    tab.click(square("B3"))
    expect tab.texts(css(".facts")) == ["Booth B3 Not assigned 4 squares to an exit, 1 too many"]
    expect tab.attribute(css("polyline.too-long"), "points") == "0.5,2 0,2 0,3 0,4 0,4.5"

    tab.press_in(css("[role=grid]"), "up")
    tab.press("right")
    expect tab.texts(css(".facts")) == ["Corner booth C2 Not assigned 2 squares to an exit"]
    expect tab.count(css("polyline")) == 1 and tab.count(css("polyline.too-long")) == 0
  })
}

test "the arrow keys keep the picked square in sight, in a hall that's larger than the window"
    with scenarios, test_tabs {
  set_time_limit(2m)
  play(() => {
    (sam, _) = invited("sam", :sales)
    largest = NewHall { name: "Main", columns: 26, rows: 20, walk_limit: 12, layout: :blocks }
    tab = sam.open_tab("/halls/{sam.send(Server.halls.add(largest))}")
    tab.resize(500, 500)
    tab.press_in(css("[role=grid]"), "down")
    for (key, presses, label) in [
      ("right", 25, "Z1"),
      ("down", 19, "Z20"),
      ("left", 25, "A20"),
      ("up", 19, "A1"),
    ] {
      for _ in 0..presses { tab.press(key) }
      box = tab.bounding_box(square(label))
      expect 0.0 <= box.x <= 500.0 - box.width and 0.0 <= box.y <= 500.0 - box.height
      for bar in [".shell > header", ".shell nav"] {
        expect not box.overlaps(tab.bounding_box(css(bar)))
      }
    }
  })
}
