// The field that gives a booth to an exhibitor.
import text_search
import widgets/combobox
import ../../share/plan { Square }
import ../../src/people { Exhibitor }

pub view AssignField(booth: Square, exhibitors: [Exhibitor], on.change: Square) {
  var typed = ""
  live matches = exhibitors
    .filter(it => text_search.contains("{it.name} {it.email}", @typed))
    .sorted_by(it => text_search.fold(it.name))

  <div class="assign">
    if exhibitors.is_empty() {
      <p class="muted">
        <a href="/people">"Invite an exhibitor"</a> ", and you can assign this booth."
      </p>
    } else {
      <combobox.Combobox
        aria-label="Assign to"
        placeholder={if booth is :free_booth { "Assign to…" } else { "Reassign to…" }}
        text={@typed}
        options={@matches[..min(@matches.size, 50)]}
        mode={:auto_highlight}
        on.input={@typed = value}
        on.pick={
          on.change(:assigned_booth(value.id))
          @typed = ""
        }
      >
        view row(exhibitor) {
          <span>{exhibitor.name} " " <small class="muted">{exhibitor.email}</small></span>
        }
      </combobox.Combobox>
    }
    if booth is :assigned_booth(_) {
      <button on.click={on.change(:free_booth)}>"Unassign"</button>
    }
  </div>
}
