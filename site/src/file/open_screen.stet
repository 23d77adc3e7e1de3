// The form in which a clerk opens a file.
import router
import /share/applicant { Applicant }
import /share/entries { DocumentId }
import /src/catalog
import /src/counter
import ../forms { Field, FormButtons }
import ../layout { StaffLayout }
import ./paper_checklist { PaperChecklist }

view OpenScreen() at "/files/new" in StaffLayout {
  live listed = await Server.catalog.all()
  var service_id = ""
  var papers = List<DocumentId>()

  fn open(applicant: Applicant) {
    number = await Server.counter.open(applicant, @service_id, @papers)
    router.replace("/files/{number}")
  }

  <title>"Open a file"</title>
  <h1>"Open a file"</h1>

  // A counter's computer is shared, so what's typed about an applicant isn't kept on it.
  // allow(unchecked-edit): it only adds a file.
  <form class="card short-form" data-never-store="" on.submit={await open(form)}>
    <Field label="Applicant's name" name="name" required autocomplete="off" autofocus/>
    <Field label="Municipality and ward" name="address" autocomplete="off"/>
    <Field label="Phone" name="phone" type="tel" autocomplete="off"/>
    <label>
      "Applying for"
      <select value={edit @service_id} required>
        <option value="">"Choose a service"</option>
        for service in @listed.services {
          <option value={service.id}>{service.details.name}</option>
        }
      </select>
    </label>
    if @listed.services.first_where(it => it.id == @service_id) is some(service) {
      <PaperChecklist
        expected={service.details.documents}
        ticked={@papers}
        on.change={@papers = value}
      />
    }
    <FormButtons accept="Send to the desks" on.cancel={router.push("/")}/>
  </form>
}
