import test_tabs { css, role }
import server/scenarios
import ./main { play }
import ./show { approved_show, drafted_show }

with scenarios

test "the history says who did what, and leaves out a save that changed nothing" with test_tabs {
  play(() => {
    show = drafted_show()
    show.redraw(["A1 #"])
    show.redraw(["A1 #"])
    show.redraw([])
    tab = show.staff_page(show.fay)
    tab.click(role(:tab, "History"))
    expect tab.texts(css(".history li p")) == [
      "Sam changed 1 square",
      "Sam changed 7 squares",
      "Sam added the hall, with an allowed walk of 6 squares",
    ]
    expect show.acme.send(Server.history.of_hall(show.hall_id, none)) fails e
      and e.kind is :forbidden
  })
}

test "a long history goes on to a second page" with test_tabs {
  play(() => {
    show = drafted_show()
    for i in 0..49 {
      show.redraw([if i % 2 == 0 { "A1 #" } else { "A1 ." }])
    }

    tab = show.staff_page(show.sam, "/history")
    expect tab.count(css(".history li")) == 50
    tab.click("Older")
    expect tab.texts(css(".history li p"))
      == ["Sam added the hall, with an allowed walk of 6 squares"]
  })
}

test "an approval is the last entry of its revision" with test_tabs {
  play(() => {
    show = approved_show()
    show.redraw(["A1 #"])
    tab = show.staff_page(show.sam, "/history")
    expect tab.texts(css(".history li"))[..2] == [
      "Sam changed 1 square Revision 2 · Mar 1, 2027, 9:00 AM",
      "Fay approved the revision Revision 1 · Mar 1, 2027, 9:00 AM",
    ]
  })
}
