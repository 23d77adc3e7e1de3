import server/scenarios
import ./account { signed_in }
import ./main { play }
import ./people { invited }

with scenarios

test "someone who is disabled can't be seated" {
  play(() => {
    (chief, (_, anu)) = (signed_in("chief"), invited("anu"))
    chief.send(Server.people.set_disabled(anu, true))
    expect chief.send(Server.desks.add(Desk { name: "Accounts", officers: [anu] })) fails e
      and e.message == "anu is disabled, and can't sit at a desk."
  })
}
