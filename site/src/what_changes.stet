// The changes that need nobody's consent, but that are easy to miss on the map and matter a lot.
import ../../share/corners
import ../../share/drawing
import ../../share/plan { all_listed, Plan, Spot }

fn notable_changes(before: Plan, after: Plan, names: Map<Text, Text>) -> List<Text> {
  changes = drawing.differences(before, after)
  var notes = List<Text>()

  opened = changes.filter(change => change.now is :exit).map(change => change.spot)
  if not opened.is_empty() { notes.push("Adds {named("exit", opened)}.") }
  closed = changes.filter(change => change.was is :exit).map(change => change.spot)
  if not closed.is_empty() { notes.push("Removes {named("exit", closed)}.") }
  cleared = changes.filter(change => change.was is :pillar).map(change => change.spot)
  if not cleared.is_empty() { notes.push("Removes {named("pillar", cleared)}.") }

  for booth in before.booths() {
    id = before.exhibitor_of(booth) else continue
    if after.exhibitor_of(booth) == id or corners.is_corner(before, booth) { continue }
    (name, kept) = (names.get(id) else "", corners.in_place_of(after, booth, id))
    notes.push(
      if kept.is_empty() {
        "{name} loses {booth.label()}, which isn't a corner."
      } else {
        "{name} has {all_listed(kept)} in place of {booth.label()}, which isn't a corner."
      }
    )
  }

  notes
}

fn named(noun: Str, spots: [Spot]) -> Text {
  "{spots.size.with_noun(noun, "{noun}s")}, at {all_listed(spots)}"
}

pub view WhatChanges(before: Plan, after: Plan, names: Map<Text, Text>) {
  live notes = notable_changes(before, after, names)

  if @notes.is_empty() { return }
  <div class="notable">
    <h3>"Also in this revision"</h3>
    <ul>
      for note in @notes { <li class="muted">{note}</li> }
    </ul>
  </div>
}
