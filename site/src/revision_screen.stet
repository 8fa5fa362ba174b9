// A hall's revision, which sales staff draw on and the fire officer decides.
import widgets/dialog
import widgets/shortcuts
import ../../share/booth { Booth }
import ../../share/corners
import ../../share/drawing
import ../../share/plan { in_a_sentence, Spot, Square }
import ../../src/account
import ../../src/halls { Detail }
import ../../src/people { Exhibitor }
import ../../src/revisions
import ./assign { AssignField }
import ./editor { editor }
import ./floor_map { FloorMap, Legend }
import ./hall_layout { HallLayout }
import ./plan_parts { Figures, SquareDetails }
import ./review { Review }
import ./survey { squares, Survey }
import ./toolbar { Toolbar }
import ./unsaved { DrawingGuard }

view RevisionScreen(id: Text) at "/halls/{id}" in HallLayout {
  live hall = await Server.halls.open(id)
  live me = await Server.account.me()
  live exhibitors = await Server.people.exhibitors()

  live may_draw = @me.duties.has(:draw)
  live pen = editor(@hall)
  live is_saved = @pen.unsaved.is_empty()
  live has_drawn = not @is_saved or @pen.drawing != @hall.revision  // It may be in mid-stroke.
  live survey = Survey(@pen.drawing, @hall.walk_limit, all_names(@hall, @exhibitors))
  live earlier = if @hall.approvals > 0 { some(@hall.plan) } else { none }
  live changes = if @earlier is some(plan) { drawing.differences(plan, @pen.drawing) } else { [] }
  live losses = corners.losses(@hall.plan, @pen.drawing)
  var selected: Spot? = none
  var listener = shortcuts.Listener()

  fn drop_drawing() {
    save.stop()
    @pen.start_over()
  }

  action save() {
    skip if running

    if @is_saved or not @pen.clashes.is_empty() { return }
    ends_review = @hall.is_in_review
    if ends_review and not await confirm_ending_review() { return }

    // A colleague may have saved while that question was open.
    if not @pen.clashes.is_empty() { return }
    sent = @pen.begin_save()
    await Server.revisions.save(id, sent, ends_review)
    @pen.finish_save(sent)
  }

  fn use_key(event: KeyEvent) {
    if not @may_draw { return }
    match @listener.press(event, toolbar.commands()) else return {
      :choose(tool) => @pen.choose(tool)
      :undo => @pen.undo()
      :redo => @pen.redo()
      :save => save()
    }
  }

  <DrawingGuard has_drawn={@has_drawn} may_draw={@may_draw} on.drop={drop_drawing()}/>
  <div class="workspace" on.keydown={use_key(event)}>
    <div class="stack">
      if @may_draw {
        <Toolbar editor={@pen} is_saving={save.running} on.save={save()}/>
      }
      <FloorMap
        survey={@survey}
        label="Revision"
        selected={edit @selected}
        changed={@changes.map(change => change.spot)}
        losing={@losses.keys()}
        is_drawing={@pen.tool is not :pick}
        is_refused={@pen.is_stroke_refused}
        on.press={@pen.begin_stroke(value)}
        on.sweep={@pen.extend_stroke(value)}
        on.release={@pen.end_stroke()}
        on.cancel={@pen.cancel_stroke()}
      />
      if @pen.tool is :join {
        <p class="muted hint">
          "Drag from one corner of the booth to the other. Or hold Shift and use the arrows, and then press Enter."
        </p>
      }
      <Figures survey={@survey} earlier={@earlier}/>
      <Legend shows_changes={true}/>
    </div>
    <aside class="stack">
      <SquareDetails survey={@survey} selected={@selected}>
        if @may_draw and @selected is some(spot) and @pen.drawing.booth_at(spot) is some(booth) {
          <AssignField
            key={booth}
            is_assigned={@pen.drawing.exhibitor_of(booth) is not none}
            exhibitors={@exhibitors}
            on.change={@pen.assign(booth, value)}
          />
          if not booth.is_single() {
            <button on.click={@pen.split(booth)}>"Split into squares"</button>
          }
        }
        if @changes.first_where(change => @selected == some(change.spot)) is some(change) {
          <div class="row">
            <p class="muted">
              "Was {what_it_was(@hall, @pen.drawing.outline_at(change.spot), change.was)}"
            </p>
            if @may_draw {
              <button class="link end" on.click={@pen.restore(@hall.plan, change.spot)}>
                "Put it back"
              </button>
            }
          </div>
        }
      </SquareDetails>
      <Review
        hall={@hall}
        duties={@me.duties}
        survey={@survey}
        is_saved={@is_saved}
        on.pick={@selected = value}
      />
    </aside>
  </div>
}

// An exhibitor who has just been given their first booth isn't among the saved hall's names.
fn all_names(hall: Detail, exhibitors: [Exhibitor]) -> Map<Text, Text> {
  var names = copy hall.names
  for exhibitor in exhibitors { names[exhibitor.id] = exhibitor.name }
  names
}

// `was` is the picked square in the plan in force. A booth that has been joined was several things.
fn what_it_was(hall: Detail, outline: Booth, was: Square) -> Text {
  if outline.is_single() or hall.plan.has(outline) { return described(was, hall.names) }
  var parts = hall.plan.booths().filter(it => it.overlaps(outline)).map(it => it.label())
  others = outline.spots().count(spot => not hall.plan.has_booth(spot))
  if others > 0 { parts.push("{squares(others)} with no booth") }
  in_a_sentence(parts)
}

fn described(square: Square, names: Map<Text, Text>) -> Text {
  match square {
    :aisle => "an aisle"
    :pillar => "a pillar"
    :exit => "an exit"
    :free_booth => "a free booth"
    :assigned_booth(id) => "the booth of {names.get(id) else ""}"
    :joined_booth(booth, none) => "{booth.label()}, a free booth"
    :joined_booth(booth, some(id)) => "{booth.label()}, the booth of {names.get(id) else ""}"
  }
}

fn confirm_ending_review() -> Bool {
  await dialog.confirm(
    "Save, and end the review?",
    detail: "Editing the revision cancels every consent that has been given. You'll have to send it for review again.",
    accept: "Save and cancel consents",
    is_destructive: true,
  )
}
