// What goes around each of a hall's screens, for the center's staff.
import ../../src/halls
import ./home_screen { StatusBadge }
import ./layout { Shell }
import ./survey { squares }

pub view HallLayout(id: Text, children: view()) at "/halls/{id}" in Shell {
  live hall = await Server.halls.open(id)

  <title>{@hall.name}</title>
  <header>
    <hgroup>
      <h1>{@hall.name} " " <StatusBadge status={@hall.status}/></h1>
      <p>
        "{@hall.plan.columns} × {@hall.plan.rows} squares · "
        "Every booth must be within {squares(@hall.walk_limit)} of an exit"
      </p>
    </hgroup>
  </header>
  children()
}
