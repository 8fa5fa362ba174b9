// What can be changed about a hall apart from its drawing: its name, its allowed walk, and whether
// it exists.
import calls
import editing { Draft }
import icons { Icon }
import router
import widgets/dialog
import widgets/menus
import ../../src/approvals
import ../../src/halls { Detail }
import ../../src/roles { Duty }
import ./hall_detail { stamp_of }
import ./layout { Field }
import ./survey { squares }

pub view HallSettings(hall: Detail, duties: [Duty]) {
  live decision = calls.deciding_on(stamp_of(hall))
  var is_renaming = false
  var is_lowering = false

  fn delete() {
    detail = "Its drawing and its history are deleted too."
    if await dialog.confirm(
      "Delete {hall.name}?",
      detail: detail,
      accept: "Delete",
      is_destructive: true,
    ) {
      await Server.halls.delete(@decision.seen)
      router.replace("/")
    }
  }

  <div class="row screen-only">
    if duties.has(:approve) {
      <button on.click={@is_lowering = true}>
        <Icon name={icons.ruler}/>"Lower the allowed walk"
      </button>
    }
    if hall.may_rename {
      <menus.Menu class="ghost icon" aria-label="Hall settings">
        view label() { <Icon name={icons.ellipsis}/> }
        <menus.MenuItem on.click={@is_renaming = true}>"Rename hall"</menus.MenuItem>
        if hall.may_delete {
          <menus.MenuItem on.click={await delete()}>"Delete hall"</menus.MenuItem>
        }
      </menus.Menu>
    } else if duties.has(:draw) {
      <small class="muted">
        "To {if hall.approvals > 0 { "rename" } else { "rename or delete" }} this hall, ask the fire officer."
      </small>
    }
    if @is_renaming {
      <RenameDialog hall={hall} on.close={@is_renaming = false}/>
    }
    if @is_lowering {
      <LimitDialog hall={hall} on.close={@is_lowering = false}/>
    }
  </div>
}

view RenameDialog(hall: Detail, on.close) {
  var draft = Draft.of(hall.name)

  <dialog.Dialog aria-label="Rename this hall" on.close={on.close()}>
    <form
      edits={edit @draft}
      key={hall.id}
      on.submit={
        await Server.halls.rename(hall.id, form)
        await on.close()
      }
    >
      <h2>"Rename this hall"</h2>
      <Field label="Name" value={edit @draft} required autofocus/>
      <footer>
        <button type="button" on.click={on.close()}>"Cancel"</button>
        <button class="primary">"Rename"</button>
      </footer>
    </form>
  </dialog.Dialog>
}

view LimitDialog(hall: Detail, on.close) {
  <dialog.Dialog aria-label="Lower the allowed walk" on.close={on.close()}>
    <form
      on.submit={
        await Server.approvals.lower_limit(hall.id, form)
        await on.close()
      }
    >
      <h2>"Lower the allowed walk"</h2>
      <p>"It's now {squares(hall.walk_limit)}. Nobody can raise it again, including you."</p>
      <Field label="New limit, in squares" name="walk_limit" type="number" required autofocus/>
      <footer>
        <button type="button" on.click={on.close()}>"Cancel"</button>
        <button class="primary">"Lower it for good"</button>
      </footer>
    </form>
  </dialog.Dialog>
}
