import server/scenarios { anonymous }
import ./account { joined }
import ./main { play }
import ./people { invited }

test "only the center's staff can list the halls" with scenarios {
  play(() => {
    (staff, _) = invited("sam", each(:sales, :fire_officer, :admin))
    expect staff.send(Server.halls.list()).is_empty()
    expect joined("acme").send(Server.halls.list()) fails e and e.kind is :forbidden
    expect anonymous().send(Server.halls.list()) fails e and e.kind is :signed_out
  })
}
