// The things that a clerk only sometimes has to do to a file.
import editing { Draft }
import icons { Icon }
import widgets/dialog
import widgets/menus
import /src/counter
import /src/files { FileView }
import ../forms { Field, FormButtons }

type Task = | correct_applicant

pub view CounterMenu(file: FileView) {
  var chosen: Task? = none

  if file.stage is not :completed | :withdrawn {
    <menus.Menu class="icon" aria-label="More">
      view label() { <Icon name={icons.ellipsis}/> }
      <menus.MenuItem on.click={@chosen = :correct_applicant}>
        "Correct the applicant's details"
      </menus.MenuItem>
    </menus.Menu>
  }
  if @chosen is some(:correct_applicant) {
    <ApplicantDialog file={file} on.close={@chosen = none}/>
  }
}

view ApplicantDialog(file: FileView, on.close) {
  var draft = Draft.of(file.applicant)

  <dialog.AlertDialog aria-label="The applicant's details" on.close={on.close()}>
    <h2>"The applicant's details"</h2>
    <form
      edits={edit @draft}
      key={file.number}
      data-never-store=""
      on.submit={
        await Server.counter.correct_applicant(file.number, form)
        on.close()
      }
    >
      <Field label="Name" value={edit @draft.name} required/>
      <Field label="Municipality and ward" value={edit @draft.address}/>
      <Field label="Phone" type="tel" value={edit @draft.phone}/>
      <FormButtons on.cancel={on.close()}/>
    </form>
  </dialog.AlertDialog>
}
