// What goes around each of a hall's screens, for the center's staff.
import router
import widgets/tabs
import ../../src/account
import ../../src/halls
import ./hall_settings { HallSettings }
import ./layout { Shell }
import ./status_badge { StatusBadge }
import ./survey { squares }
import ./unsaved

pub view HallLayout(id: Text, children: view()) at "/halls/{id}" in Shell {
  live hall = await Server.halls.open(id)
  live me = await Server.account.me()
  live part = Part.from_name(router.segments().get(2) else "") else Part.revision

  fn open(chosen: Part) {
    if chosen != @part and await unsaved.may_leave() { router.push(address(id, chosen)) }
  }

  <title>{@hall.name}</title>
  <header>
    <hgroup>
      <h1>{@hall.name} " " <StatusBadge status={@hall.status}/></h1>
      <p>
        "{@hall.plan.columns} × {@hall.plan.rows} squares · "
        "Every booth must be within {squares(@hall.walk_limit)} of an exit"
      </p>
    </hgroup>
    <HallSettings key={id} hall={@hall} duties={@me.duties}/>
  </header>
  <div class="stack">
    <tabs.Tabs
      id="hall"
      aria-label="Parts of the hall"
      items={Part.all}
      selected={@part}
      on.select={await open(value)}
    >
      view label(shown) { {shown.title} }
    </tabs.Tabs>
    <tabs.Panel id="hall">children()</tabs.Panel>
  </div>
}

table Part | title: Str {
  revision | "Revision"
  booths   | "Booths"
  plan     | "Approved plan"
  history  | "History"
}

fn address(id: Str, part: Part) -> Href {
  if part is :revision { "/halls/{id}" } else { "/halls/{id}/{part.name}" }
}
