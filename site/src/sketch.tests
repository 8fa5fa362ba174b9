// Compares a sketch with painting straight onto a plan, while a save is on its way.
import ../../share/booth { named }
import ../../share/drawing
import ../../share/plan { at, labels, north, redrawn }

// What the editor does when the saved revision changes.
fn Sketch.see_save(edit self, before: Plan, saved: Plan) {
  @remember_beneath(before, saved)
  @retire_saved_marks(saved)
}

// Few squares, so that the steps often land on the same one.
type Place = Int where 0 <= it < 3
type Paint = aisle | pillar | booth
type Step = paint(Place, Paint) | undo

type Steps = List<Step> where it.size <= 6

table Paint.square(self) -> Square {
  :aisle  => :aisle
  :pillar => :pillar
  :booth  => :free_booth
}

// `wanted` is the plain model, and `earlier` is what Undo goes back to.
data Session {
  saved: Plan,
  sketch: Sketch = Sketch(),
  wanted: Plan,
  earlier: List<(Sketch, Plan)> = [],
}

fn Session.take_steps(edit self, steps: [Step]) {
  for step in steps {
    if step is :paint(column, paint) {
      spot = Spot { column, row: 0 }
      @earlier.push((@sketch, @wanted))
      @sketch.paint(@saved, spot, spot, paint.square())
      @wanted.squares[spot] = paint.square()
    } else if @earlier.pop() is some((sketch, wanted)) {
      @sketch = sketch
      @wanted = wanted
    }
  }
}

// The page may see the saved drawing before it has the reply.
test "whatever is drawn during a save is what's left after it" (
  before_sending: Steps,
  before_it_shows: Steps,
  before_the_reply: Steps,
) {
  first = Plan.drawn([".#o.", "....", "....", "...."])
  var session = Session { saved: first, wanted: first }
  session.take_steps(before_sending)
  sent = session.sketch.changes_to_send(first)
  session.take_steps(before_it_shows)
  session.saved = drawing.applied(first, sent)
  session.sketch.see_save(first, session.saved)
  session.take_steps(before_the_reply)
  session.sketch.finish_save(session.saved, sent)

  expect session.sketch.over(session.saved) == session.wanted
  expect session.sketch.clashes(session.saved).is_empty()
}

// ## Two people at once

type Near = Int where 0 <= it < 4
data Corner { column: Near, row: Near }

type Stroke =
  | paint(Corner, Corner, Paint)
  | join(Corner, Corner)
  | split(Corner)
  | assign(Corner, is_to_a: Bool)
  | restore(Corner)

type Strokes = List<Stroke> where it.size <= 3

const crowded = redrawn(Plan.bare(4, 4), ["A1–B2 a", "C1 a", "D2–D3 o", "A4 b"])

fn Corner.spot(self) -> Spot { Spot { column: @column, row: @row } }

fn Sketch.make(edit self, saved: Plan, strokes: [Stroke]) {
  for stroke in strokes {
    before = copy self
    {
      match stroke {
        :paint(from, to, paint) => @paint(saved, from.spot(), to.spot(), paint.square())
        :join(from, to) => @join(saved, from.spot(), to.spot())
        :split(at) => if @over(saved).booth_at(at.spot()) is some(it) { @split(saved, it) }
        :assign(at, is_to_a) => if @over(saved).booth_at(at.spot()) is some(it) {
          @assign(saved, it, if is_to_a { "a" } else { none })
        }
        :restore(at) => @restore(saved, crowded, at.spot())
      }
    } catch _ {
      expect self == before
    }

    expect @over(saved).torn_spots().is_empty()
  }
}

fn saved_after(saved: Plan, strokes: [Stroke]) -> Plan {
  var sketch = Sketch()
  sketch.make(saved, strokes)
  expect sketch.clashes(saved).is_empty()
  sketch.over(saved)
}

// Each square where `after` differs from `before` is the same in `result`.
fn has_the_changes(result: Plan, before: Plan, after: Plan) -> Bool {
  drawing.differences(before, after).all(change => result.at(change.spot) == some(change.now))
}

test "whichever is kept, that person's changes are all there, and every booth is whole" (
  mine: Strokes,
  theirs: Strokes,
  keeps_mine: Bool,
) {
  var sketch = Sketch()
  sketch.make(crowded, mine)
  (my_plan, their_plan) = (sketch.over(crowded), saved_after(crowded, theirs))
  sketch.see_save(crowded, their_plan)
  was_asked = not sketch.clashes(their_plan).is_empty()
  if keeps_mine { sketch.keep_mine(their_plan) } else { sketch.use_theirs(their_plan) }

  result = sketch.over(their_plan)
  expect result.torn_spots().is_empty() and sketch.clashes(their_plan).is_empty()
  if keeps_mine or not was_asked { expect has_the_changes(result, crowded, my_plan) }
  if not keeps_mine or not was_asked { expect has_the_changes(result, crowded, their_plan) }
}

test "however two people's strokes and saves interleave, the server would take the settled sketch" (
  rounds: [(Strokes, Strokes); 3],
  keeps_mine: Bool,
) {
  var sketch = Sketch(), saved = copy crowded
  for (mine, theirs) in rounds {
    sketch.make(saved, mine)
    next = saved_after(saved, theirs)
    sketch.see_save(saved, next)
    saved = next
    expect sketch.over(saved).torn_spots().is_empty()
  }

  if keeps_mine { sketch.keep_mine(saved) } else { sketch.use_theirs(saved) }
  expect sketch.clashes(saved).is_empty()
  expect not sketch.changes_to_send(saved).any(change => change.clashes_with(saved))
  expect drawing.applied(saved, sketch.changes_to_send(saved)).torn_spots().is_empty()
}

test "keeping mine leaves each other square with whoever had it just before a booth was put over mine" (
  mine: Strokes,
  saves: [Strokes; 3],
) {
  var sketch = Sketch(), saved = copy crowded, wanted = copy crowded
  sketch.make(saved, mine)
  own = sketch.unsaved(saved).map(mark => mark.spot)
  for strokes in saves {
    next = saved_after(saved, strokes)
    sketch.see_save(saved, next)
    saved = next
    cutting = sketch.pending(saved).map(mark => mark.spot)
    for spot, square in saved.squares {
      if not cutting.any(it => saved.outline_at(it).has(spot)) { wanted.squares[spot] = square }
    }
  }

  sketch.keep_mine(saved)
  result = sketch.over(saved)
  for spot in result.squares.keys().filter(it => not own.has(it)) {
    expect result.has_booth(spot) == wanted.has_booth(spot)
    expect result.exhibitor_at(spot) == wanted.exhibitor_at(spot)
  }
}

test "what a colleague has saved out of my sight is never drawn over unless I'm asked" (
  mine: Strokes,
  theirs: Strokes,
  next: Stroke,
) {
  var sketch = Sketch()
  sketch.make(crowded, mine)
  saved = saved_after(crowded, theirs)
  sketch.see_save(crowded, saved)
  shown = sketch.over(saved)
  hidden = drawing.differences(crowded, saved).filter(it => shown.at(it.spot) != some(it.now))
  sketch.make(saved, [next])
  if sketch.clashes(saved).is_empty() {
    expect hidden.all(it => sketch.over(saved).at(it.spot) == some(it.now))
  }
}

test "keeping mine gives back the booths that a colleague's join had taken in" {
  saved = north(["C3 a", "C4–C5 o"])
  var sketch = Sketch()
  sketch.paint(saved, at("D5"), at("D5"), :pillar)
  joined = north(["C3–D5 a", "H8 #"])
  sketch.see_save(saved, joined)
  expect labels(places(sketch.clashes(joined), joined)) == ["C3–D5"]
  sketch.keep_mine(joined)
  expect sketch.over(joined) == north(["C3 a", "C4–C5 o", "D5 #", "H8 #"])
}

test "drawing on one's own booth again doesn't settle a clash with the rest of a colleague's" {
  var sketch = Sketch()
  sketch.join(north(), at("D4"), at("E5"))
  theirs = north(["C3–D4 o"])
  sketch.see_save(north(), theirs)
  sketch.assign(theirs, named("D4–E5"), "a")
  expect labels(places(sketch.clashes(theirs), theirs)) == ["C3–D4"]
  sketch.use_theirs(theirs)
  expect sketch.over(theirs) == theirs
}

test "drawing just what a colleague saved settles a clash for good" {
  var sketch = Sketch()
  sketch.paint(north(), at("B2"), at("B2"), :pillar)
  theirs = north(["B2 E"])
  sketch.see_save(north(), theirs)
  sketch.paint(theirs, at("B2"), at("B2"), :exit)
  expect sketch.clashes(theirs).is_empty()
  sketch.see_save(theirs, north())
  expect sketch.unsaved(north()).is_empty()
}

test "a clash that's drawn on again stays one, until the colleague saves what I drew over" {
  (redrawn_as, drawn_over) = each((Square.aisle, "B2 #"), (Square.free_booth, "B2 ."))
  var sketch = Sketch()
  sketch.paint(north(), at("B2"), at("B2"), :pillar)
  theirs = north(["B2 E"])
  sketch.see_save(north(), theirs)
  sketch.paint(theirs, at("B2"), at("B2"), redrawn_as)
  expect labels(places(sketch.clashes(theirs), theirs)) == ["B2"]

  next = north([drawn_over])
  sketch.see_save(theirs, next)
  expect sketch.clashes(next).is_empty()
  expect sketch.changes_to_send(next) == drawing.differences(next, sketch.over(next))
  expect sketch.over(next).at(at("B2")) == some(redrawn_as)
}
