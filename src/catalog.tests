import server/scenarios
import ./account { signed_in }
import ./main { play }
import ./sample
import ./documents
import ./desks
import ./services

test "no two documents, desks or services have the same name, whatever their capitals"
    with scenarios {
  play(() => {
    chief = signed_in("chief")
    chief.send(Server.sample.load())
    for adding in [
      Server.documents.add(Document { name: "FEE VOUCHER", place: "ward" }),
      Server.desks.add(Desk { name: "records" }),
      Server.services.add(Service { name: " passport", desks: ["records"] }),
    ] {
      expect chief.send(adding) fails e and e.message == "That name is already on the list."
    }

    accounts = chief.send(Server.catalog.all()).desks[0]
    renaming = Edit.of(accounts.details, Desk { name: "RECORDS" })
    expect chief.send(Server.desks.update(accounts.id, renaming)) fails e
      and e.message == "That name is already on the list."
  })
}

test "a second space in a name doesn't make it another document" with scenarios {
  play(() => {
    chief = signed_in("chief")
    chief.send(Server.sample.load())
    adding = Server.documents.add(Document { name: "Fee  voucher", place: "bank" })
    expect chief.send(adding) fails e and e.message == "That name is already on the list."
  })
}
