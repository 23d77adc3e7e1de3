// The things that a clerk only sometimes has to do to a file.
import calls
import editing { Draft }
import icons { Icon }
import widgets/dialog
import widgets/menus
import /share/entries { DocumentId }
import /src/counter
import /src/files { FileView }
import ../forms { Field, FormButtons }
import ./paper_checklist { PaperChecklist, without }

type Chore = correct_applicant | correct_papers | withdraw

pub view CounterMenu(file: FileView) {
  var chosen: Chore? = none

  if file.stage is not :completed | :withdrawn {
    <menus.Menu class="icon" aria-label="More">
      view label() { <Icon name={icons.ellipsis}/> }
      <menus.MenuItem on.click={@chosen = :correct_applicant}>
        "Correct the applicant's details"
      </menus.MenuItem>
      if file.stage is not :with_applicant {
        <menus.MenuItem on.click={@chosen = :correct_papers}>"Correct the papers"</menus.MenuItem>
      }
      <menus.MenuItem on.click={@chosen = :withdraw}>"Withdraw the file"</menus.MenuItem>
    </menus.Menu>
  }
  if @chosen is some(chore) {
    match chore {
      :correct_applicant => <ApplicantDialog file={file} on.close={@chosen = none}/>
      :correct_papers => <PapersDialog file={file} on.close={@chosen = none}/>
      :withdraw => <WithdrawDialog file={file} on.close={@chosen = none}/>
    }
  }
}

view ApplicantDialog(file: FileView, on.close) {
  var draft = Draft.of(file.applicant)

  <dialog.AlertDialog aria-label="The applicant's details" on.close={on.close()}>
    <h2>"The applicant's details"</h2>
    <form
      edits={edit @draft}
      key={file.number}
      data-never-store=""
      on.submit={
        await Server.counter.correct_applicant(file.number, form)
        on.close()
      }
    >
      <Field label="Name" value={edit @draft.name} required/>
      <Field label="Municipality and ward" value={edit @draft.address}/>
      <Field label="Phone" type="tel" value={edit @draft.phone}/>
      <FormButtons on.cancel={on.close()}/>
    </form>
  </dialog.AlertDialog>
}

// This keeps only the clerk's own changes, so that a colleague's correction comes in beside them.
view PapersDialog(file: FileView, on.close) {
  live decision = calls.deciding_on(file.visit)
  live held = file.papers.filter(paper => paper.is_old).map(paper => paper.id)
  live saved = file.visit.new_papers
  var added = List<DocumentId>()
  var removed = List<DocumentId>()
  live papers = without(@saved, @removed) + without(@added, @saved)

  <dialog.AlertDialog aria-label="This visit's papers" on.close={on.close()}>
    <h2>"This visit's papers"</h2>
    <form
      on.submit={
        await Server.counter.correct_papers(@decision.seen, @papers)
        await on.close()
      }
    >
      <p class="muted">"If you change these, every desk has to answer again."</p>
      <PaperChecklist
        expected={file.papers.map(paper => paper.id)}
        held={@held}
        ticked={@papers}
        on.change={(@added, @removed) = (without(value, @saved), without(@saved, value))}
      />
      <FormButtons on.cancel={on.close()}/>
    </form>
  </dialog.AlertDialog>
}

view WithdrawDialog(file: FileView, on.close) {
  live decision = calls.deciding_on(file.visit)

  <dialog.AlertDialog aria-label="Withdraw this file?" on.close={on.close()}>
    <h2>"Withdraw this file?"</h2>
    <form
      on.submit={
        await Server.counter.withdraw(@decision.seen, form)
        await on.close()
      }
    >
      <p class="muted">"It's then closed for good."</p>
      <Field label="Reason" name="reason" required autocomplete="off"/>
      <FormButtons accept="Withdraw" on.cancel={on.close()}/>
    </form>
  </dialog.AlertDialog>
}
