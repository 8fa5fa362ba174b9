// Scenes about who may rename or delete a hall, before and after the fire officer has ruled on it.
import calls { Edit }
import server/scenarios { TestClient }
import ./account { signed_in }
import ./halls { new_hall }
import ./main { play }
import ./show { Show, show_without_hall }
import ./approvals

with scenarios

fn rename(show: Show, user: TestClient, name: Str) {
  _ = user.send(Server.halls.rename(show.hall_id, Edit.of(show.hall().name, name)))
}

fn delete(show: Show, user: TestClient) { user.send(Server.halls.delete(show.seen())) }

fn lower(show: Show) { show.fay.send(Server.approvals.lower_limit(show.hall_id, 8)) }

const ask_the_officer = "Ask the fire officer."

test "sales can't undo a lowered limit by deleting or renaming the hall and adding it again" {
  play(() => {
    east = show_without_hall().with_east()
    lower(east)
    expect east.hall().status is :failing
    for user in [copy east.sam, signed_in("admin")] {
      expect delete(east, user) fails e and e.message.ends_with(ask_the_officer)
      expect rename(east, user, "Old East") fails e and e.message.ends_with(ask_the_officer)
      expect user.send(Server.halls.add(new_hall("East"))) fails e
        and e.message == "Another hall has that name."
    }
  })
}

test "sales can't swap an approved hall for a new one under its name" {
  play(() => {
    west = show_without_hall().with_west()
    for user in [copy west.sam, signed_in("admin")] {
      expect rename(west, user, "Old West") fails e and e.message.ends_with(ask_the_officer)
    }
  })
}
