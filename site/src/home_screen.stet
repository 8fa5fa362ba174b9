// The first screen, which lists the halls for the center's staff.
import ../../src/account
import ../../src/halls
import ./layout { Shell }

view Home() at "/" in Shell {
  live me = await Server.account.me()

  if @me.duties.has(:see_halls) { <HallList/> } else { <h1>"Your booths"</h1> }
}

view HallList() {
  live found = Server.halls.list()

  <h1>"Halls"</h1>
  <ul class="list">
    for hall in @found else [] { <li>{hall.name}</li> }
  </ul>
}
