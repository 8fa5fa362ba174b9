// Compares a sketch with painting straight onto a plan, while a save is on its way.
import ../../share/drawing

// Few squares, so that the steps often land on the same one.
type Place = Int where 0 <= it < 3
type Paint = aisle | pillar | booth
type Step = paint(Place, Paint) | undo

type Steps = List<Step> where it.size <= 6

table Paint.square(self) -> Square {
  :aisle  => :aisle
  :pillar => :pillar
  :booth  => :free_booth
}

// `wanted` is the plain model, and `earlier` is what Undo goes back to.
data Session {
  saved: Plan,
  sketch: Sketch = Sketch(),
  wanted: Plan,
  earlier: List<(Sketch, Plan)> = [],
}

fn Session.take_steps(edit self, steps: [Step]) {
  for step in steps {
    if step is :paint(column, paint) {
      spot = Spot { column, row: 0 }
      @earlier.push((@sketch, @wanted))
      @sketch.paint(@saved, spot, spot, paint.square())
      @wanted.squares[spot] = paint.square()
    } else if @earlier.pop() is some((sketch, wanted)) {
      @sketch = sketch
      @wanted = wanted
    }
  }
}

// The page may see the saved drawing before it has the reply.
test "whatever is drawn during a save is what's left after it" (
  before_sending: Steps,
  before_it_shows: Steps,
  before_the_reply: Steps,
) {
  first = Plan.drawn([".#o.", "....", "....", "...."])
  var session = Session { saved: first, wanted: first }
  session.take_steps(before_sending)
  sent = session.sketch.unsaved(first)
  session.take_steps(before_it_shows)
  session.saved = drawing.applied(first, sent)
  session.take_steps(before_the_reply)
  session.sketch.forget(session.saved, sent)

  expect session.sketch.over(session.saved) == session.wanted
  expect session.sketch.clashes(session.saved).is_empty()
}
