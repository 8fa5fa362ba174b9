// The people and the halls that scenes begin with, and the steps that they take.
import calls { ExportCall, Seen }
import test_tabs { BrowserTab }
import server/scenarios { TestClient }
import ../share/booth { named }
import ../share/drawing { Change }
import ../share/plan { ColumnCount, RowCount, Spot }
import ./account { signed_in }
import ./booths { Question }
import ./entry { Event }
import ./hall { WalkLimit }
import ./halls { Detail, NewHall }
import ./layouts { Layout }
import ./people { invited }
import ./stamp { Stamp }
import ./approvals
import ./history
import ./revisions
import ./sales

// Sam is in sales, and Fay is the fire officer. Acme and Bolt are exhibitors.
pub data Show {
  sam: TestClient,
  fay: TestClient,
  acme: TestClient,
  bolt: TestClient,
  acme_id: Text,
  bolt_id: Text,
  hall_id: Text,
}

// `suffix` goes on each name, for a second show on one server.
pub fn show_without_hall(suffix: Str = "") -> Show {
  ((sam, _), (fay, _)) = (invited("Sam{suffix}", :sales), invited("Fay{suffix}", :fire_officer))
  ((acme, acme_id), (bolt, bolt_id)) = (invited("Acme{suffix}"), invited("Bolt{suffix}"))
  Show { sam, fay, acme, bolt, acme_id, bolt_id, hall_id: "" }
}

// Signs in again as the people of a show that's already on the server.
pub fn rejoined_show(suffix: Str) -> Show {
  [sam, fay, acme, bolt] =
    ["Sam", "Fay", "Acme", "Bolt"].map(name => signed_in("{name}{suffix}")) else never
  (own, others) = (acme.send(Server.booths.list())[0], bolt.send(Server.booths.list())[0])
  Show {
    sam,
    fay,
    acme,
    bolt,
    acme_id: own.exhibitor_id,
    bolt_id: others.exhibitor_id,
    hall_id: own.id,
  }
}

pub fn new_hall(
  name: Str,
  columns: ColumnCount = 5,
  rows: RowCount = 5,
  walk_limit: WalkLimit = 6,
  layout: Layout = :bare,
) -> NewHall {
  NewHall { name, columns, rows, walk_limit, layout }
}

// The same people, in another hall that Sam adds.
pub fn Show.with_hall(self, wanted: NewHall) -> Show {
  Show { ..self, hall_id: @sam.send(Server.halls.add(wanted)) }
}

// ## East

// East allows 6 squares, and this is its first drawing. Acme has the corner B3, and Bolt has the
// corner D3.
//
//       A B C D E
//     1 . . . . .
//     2 . # # # .
//     3 . a o b .
//     4 . . . . .
//     5 . . E . .
pub fn drafted_show(suffix: Str = "") -> Show {
  show_without_hall(suffix).with_drafted_hall("East{suffix}")
}

// The same people, in another hall with that drawing.
pub fn Show.with_drafted_hall(self, name: Str) -> Show {
  show = @with_hall(new_hall(name))
  show.redraw(["B2–D2 #", "B3 a", "C3 o", "D3 b", "C5 E"])
  show
}

pub fn approved_show(suffix: Str = "") -> Show {
  show = drafted_show(suffix)
  show.send()
  show.approve()
  show
}

// New booths at A3 and E3 close in both exhibitors' corners, and they've been asked.
pub fn show_in_review(suffix: Str = "") -> Show {
  show = approved_show(suffix)
  show.redraw(["A3 o"])
  show.redraw(["E3 o"])
  show.send()
  show
}

// ## North

// A hall that's 8 by 8 and allows 12 squares. It's all aisle but for an exit at A1.
pub fn north_show() -> Show {
  show = show_without_hall().with_hall(new_hall("North", columns: 8, rows: 8, walk_limit: 12))
  show.redraw(["A1 E"])
  show
}

// North, with an approved plan that has these parts, as `Show.changes` reads them.
pub fn approved_north(parts: [Str]) -> Show {
  show = north_show()
  show.redraw(parts)
  show.send()
  show.approve()
  show
}

pub fn island_show() -> Show { approved_north(["C3–E5 a", "G7 b"]) }
pub fn double_show() -> Show { approved_north(["C3–D3 a", "B3 o", "C4 o", "D4 o"]) }

pub fn north_for_sale() -> Show { approved_north(["C3 a", "G2–H3 o", "A7 o"]) }

// ## Other halls

// Annex is 6 by 6, allows 20 squares, and has never been approved. It's all aisle but for an exit
// at A1 and a free booth at F6, whose walk is 10.
pub fn Show.with_annex(self) -> Show {
  annex = @with_hall(new_hall("Annex", columns: 6, rows: 6, walk_limit: 20))
  annex.redraw(["A1 E", "F6 o"])
  annex
}

// West is 6 by 6, and allows 10 squares. Its approved plan is all aisle but for an exit at A1, Acme
// at C3 and Bolt at E5.
pub fn Show.with_west(self, name: Str = "West") -> Show {
  west = @with_hall(new_hall(name, columns: 6, rows: 6, walk_limit: 10))
  west.redraw(["A1 E", "C3 a", "E5 b"])
  west.send()
  west.approve()
  west
}

// West, with a revision in review that closes in both corners.
pub fn Show.with_squeeze(self, name: Str = "West") -> Show {
  west = @with_west(name)
  west.redraw(["B3 o", "D3 o", "D5 o", "F5 o"])
  west.send()
  west
}

// Main is as large as a hall can be, and is filled with blocks of booths.
pub fn largest_show() -> Show {
  largest = new_hall("Main", columns: 26, rows: 20, walk_limit: 12, layout: :blocks)
  show_without_hall().with_hall(largest)
}

// ## Reading the hall back

pub fn Show.hall(self) -> Detail { @sam.send(Server.halls.open(@hall_id)) }

// The revision as it is now, for a decision.
pub fn Show.seen(self) -> Seen<Stamp> {
  Seen.of(Stamp { hall_id: @hall_id, version: @hall().version })
}

// The booths that this exhibitor is being asked for.
pub fn Show.asked_of(self, exhibitor: TestClient) -> List<Text> {
  exhibitor.send(Server.booths.open(@hall_id)).requests.map(it => it.question.booth.label())
}

// The first question that this exhibitor is being asked, as it is now.
pub fn Show.question(self, exhibitor: TestClient) -> Seen<Question> {
  Seen.of(exhibitor.send(Server.booths.open(@hall_id)).requests[0].question)
}

// Who made each sale in the history, and what it says.
pub fn Show.sales(self) -> List<(Text, Event)> {
  @fay.send(Server.history.of_hall(@hall_id, none)).lines
    .filter(line => line.event is :sold(_, _))
    .map(line => (line.by, line.event))
}

// ## Steps, as calls to the server

// A change for each square that these parts name. A part is as `plan.redrawn` reads it, as in
// "C3–E5 o" or "B1 #", and "a" is Acme and "b" is Bolt.
pub fn Show.changes(self, parts: [Str]) -> List<Change> {
  revision = @hall().revision
  var drawn = copy revision, spots = Set<Spot>()
  for part in parts {
    (label, some(what)) = part.cut(' ') else panic("it doesn't say what to draw")
    with_id = match what {
      "a" => Text("{label} {@acme_id}")
      "b" => Text("{label} {@bolt_id}")
      else => Text(part)
    }

    drawn = plan.redrawn(drawn, [with_id])
    for spot in named(label).spots() { _ = spots.add(spot) }
  }

  spots.keys().map(spot => {
    (some(was), some(now)) = (revision.at(spot), drawn.at(spot)) else panic("off the plan")
    Change { spot, was, now }
  })
}

pub fn Show.save(self, changes: [Change]) {
  @sam.send(Server.revisions.save(@hall_id, changes, true))
}

// Sam draws those parts, and saves them as one step.
pub fn Show.redraw(self, parts: [Str]) { @save(@changes(parts)) }

pub fn Show.send(self) { @sam.send(Server.revisions.send(@seen())) }
pub fn Show.approve(self) { @fay.send(Server.approvals.approve(@seen())) }

pub fn Show.consent(self, exhibitor: TestClient) {
  exhibitor.send(Server.booths.consent(@question(exhibitor)))
}

pub fn Show.object(self, exhibitor: TestClient, reason: Str) {
  exhibitor.send(Server.booths.object(@question(exhibitor), reason))
}

pub fn Show.sale(self, label: Str, buyer: Str) -> ExportCall<()> {
  Server.sales.sell(@hall_id, named(label), buyer)
}

pub fn Show.sell(self, label: Str, buyer: Str) { @sam.send(@sale(label, buyer)) }

// Sam has been warned that this may end the hall's review.
pub fn Show.disable(self, id: Str) { @sam.send(Server.people.set_disabled(id, true, [@hall_id])) }

pub fn Show.enable(self, id: Str) { @sam.send(Server.people.set_disabled(id, false)) }

// ## Opening the hall's pages
// Each person has a browser of their own.

// With no `part`, this is the Revision tab. The others are "/booths", "/plan" and "/history".
pub fn Show.address(self, part: Str = "") -> Text { "/halls/{@hall_id}{part}" }

pub fn Show.staff_page(self, user: TestClient, part: Str = "") -> BrowserTab {
  user.open_tab(@address(part))
}

pub fn Show.exhibitor_page(self, exhibitor: TestClient) -> BrowserTab {
  exhibitor.open_tab("/booths/{@hall_id}")
}
