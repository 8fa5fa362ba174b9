// A sketch has a mark on each square that has been drawn on.
part of sketch

// `replaces` is a square that the drawer has seen there and chosen to draw over, so it's the only
// one that `wanted` may be saved over unasked. If the two are the same, the mark is retired.
pub data Mark { spot: Spot, replaces: Square, wanted: Square }

fn Mark.is_retired(self) -> Bool { @replaces == @wanted }

// Saving it would change the square.
fn Mark.is_pending(self, saved: Plan) -> Bool {
  not @is_retired() and saved.at(@spot) != some(@wanted)
}

// Saving it would replace something that the drawer didn't choose to.
fn Mark.clashes_with(self, saved: Plan) -> Bool {
  @is_pending(saved) and saved.at(@spot) != some(@replaces)
}

// A mark that clashes hides the colleague's square, so the drawer has only seen the mark's own two.
// A new stroke replaces the first of those, or the second if it brings the first back.
fn Mark.redrawn(self, wanted: Square) -> Mark {
  Mark { spot: @spot, replaces: if wanted == @replaces { @wanted } else { @replaces }, wanted }
}

fn with_marks(take plan: Plan, marks: [Mark]) -> Plan {
  for mark in marks { plan.squares[mark.spot] = mark.wanted }
  plan
}

// What to call the squares of these marks. Each booth is given once.
pub fn places(marks: [Mark], plan: Plan) -> List<Booth> {
  Set.of(marks.map(mark => drawing.place_of(plan, mark.spot, mark.replaces, mark.wanted))).keys()
}
