import tasks
import server/scenarios
import /share/entries { Service }
import ./main { play }
import ./people
import ./services
import ./testing/accounts { invited, signed_in }

with scenarios

test "someone who is disabled can't be seated" {
  play(() => {
    (chief, (_, anu)) = (signed_in("chief"), invited("anu"))
    chief.send(Server.people.set_disabled(anu, true))
    expect chief.send(Server.desks.add(Desk { name: "Accounts", officers: [anu] })) fails e
      and e.message == "anu is disabled, and can't sit at a desk."
  })
}

type Person = anu | ram
type Action = seat([Bool; 2]) | disable(Person) | enable(Person)
type Actions = List<Action> where it.size <= 8

test "a desk has those who were last seated and haven't been disabled since" (actions: Actions) {
  set_time_limit(5m)
  play(() => {
    (chief, ids) = (signed_in("chief"), Person.all.map(person => invited(person.name).1))
    var desk = Desk { name: "Accounts" }, disabled = List<Text>()
    desk_id = chief.send(Server.desks.add(desk))
    for action in actions {
      match action {
        :seat(is_chosen) => {
          officers = Person.all.filter(it => is_chosen[Int(it)]).map(it => copy ids[Int(it)])
          seating = Server.desks.update(desk_id, Edit.of(desk, Desk { ..desk, officers }))
          if officers.any(id => disabled.has(id)) {
            expect chief.send(seating) fails e and e.kind is :invalid
          } else {
            _ = chief.send(seating)
            desk.officers = officers
          }
        }
        :disable(person) => {
          chief.send(Server.people.set_disabled(ids[Int(person)], true))
          disabled.push(ids[Int(person)])
          desk.officers = desk.officers.filter(id => id != ids[Int(person)])
        }
        :enable(person) => {
          chief.send(Server.people.set_disabled(ids[Int(person)], false))
          disabled.retain(id => id != ids[Int(person)])
        }
      }

      expect chief.send(Server.catalog.all()).desks[0].details == desk
    }
  })
}

test "someone who is seated and disabled at once is left with no seat" {
  play(() => {
    (chief, (_, anu)) = (signed_in("chief"), invited("anu"))
    _ = simulate(only: [], () => tasks.map_index(2, i => if i == 0 {
      chief.post_call(Server.people.set_disabled(anu, true))
    } else {
      chief.post_call(Server.desks.add(Desk { name: "Accounts", officers: [anu] }))
    }))

    expect chief.send(Server.catalog.all()).desks.all(desk => desk.details.officers.is_empty())
  })
}

test "a desk is removed only when no service uses it, and can't be chosen after that" {
  play(() => {
    chief = signed_in("chief")
    desk = chief.send(Server.desks.add(Desk { name: "Records" }))
    passport = Service { name: "Passport", desks: [desk] }
    _ = chief.send(Server.services.add(passport))
    listed = chief.send(Server.catalog.all())
    removing = Server.desks.remove(Seen.of(listed.desks[0]))
    expect chief.send(removing) fails e
      and e.message == "It can't be removed, since files for “Passport” go to it."

    chief.send(Server.services.remove(Seen.of(listed.services[0])))
    chief.send(removing)
    expect chief.send(Server.services.add(passport)) fails e
      and e.message == "One of those desks has been removed."
  })
}
