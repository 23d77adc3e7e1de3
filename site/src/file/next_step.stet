// Says what has to happen to a file next, with the button for it if that's the user's job.
import calls
import locale
import router
import widgets/dialog
import /share/objections { Slip }
import /src/counter { Returning }
import /src/files { FileView }
import ../display { day }
import ../forms { FormButtons }
import ./paper_checklist { PaperChecklist }
import ./papers { is_held }

pub view NextStep(file: FileView) {
  <div class="card next-step">
    <p>{explanation(file)}</p>
    if file.may_work_counter {
      if file.stage is :ready_to_return and file.slip is some(slip) {
        <ReturnButton file={file} slip={slip}/>
      }
      if file.stage is :ready_to_complete { <CompleteButton file={file}/> }
      if file.stage is :with_applicant { <TakeInButton file={file}/> }
    }
  </div>
}

fn explanation(file: FileView) -> Text {
  awaited = file.desks.filter(desk => desk.is_awaited).map(desk => desk.name)
  match file.stage {
    :with_desks => "Waiting for {locale.list(awaited)}. The file can't be returned until every desk has answered."
    :awaiting_consent =>
      "The chief officer has to decide on a new objection to an unchanged document."
    :ready_to_return => "Every desk has answered. A clerk can now return the file, with one slip."
    :ready_to_complete => "Every desk has answered, and no objection stands."
    :with_applicant =>
      "Returned on {day(file.since)}. The applicant is fetching what's on the slip."
    :completed => "Completed on {day(file.since)}."
    :withdrawn => "Withdrawn on {day(file.since)}."
  }
}

// This is the last chance to notice an absent paper without its costing another journey.
fn warning_of_absent_papers(file: FileView) -> Text {
  on_slip = file.slip?.listed() else []
  absent = file.papers.filter(it => not is_held(it) and not on_slip.has(it.id))
  if absent.is_empty() { return "" }
  "Not in the file, and not being asked for: {absent.map(paper => paper.name).join(", ")}. "
}

view ReturnButton(file: FileView, slip: Slip) {
  live decision = calls.deciding_on(Returning { visit: file.visit, slip })

  fn send_back() {
    detail = "{warning_of_absent_papers(file)}The slip can't be changed afterward."
    if not await dialog.confirm("Return this file?", detail: detail, accept: "Issue the slip") {
      return
    }

    slip_number = file.visit.slip_count + 1
    await Server.counter.send_back(@decision.seen)
    router.push("/files/{file.number}/slips/{slip_number}")
  }

  <button class="primary" on.click={await send_back()}>"Return with slip"</button>
}

view CompleteButton(file: FileView) {
  live decision = calls.deciding_on(file.visit)

  fn complete() {
    detail = "{warning_of_absent_papers(file)}A completed file can't be reopened."
    if await dialog.confirm("Complete this file?", detail: detail, accept: "Complete") {
      await Server.counter.complete(@decision.seen)
    }
  }

  <button class="primary" on.click={await complete()}>"Complete the file"</button>
}

view TakeInButton(file: FileView) {
  live decision = calls.deciding_on(file.visit)
  live expected = file.slip?.listed() else []
  live held = file.papers.filter(is_held).map(paper => paper.id)
  var is_open = false
  var papers = List<Text>()

  <button class="primary" on.click={@is_open = true}>"The applicant is back"</button>
  if @is_open {
    <dialog.AlertDialog aria-label="What have they brought?" on.close={@is_open = false}>
      <h2>"What have they brought?"</h2>
      <form on.submit={await Server.counter.take_in(@decision.seen, @papers)}>
        <p class="muted">
          "Tick only what's new. The desks may object freely to whatever you tick."
        </p>
        <PaperChecklist
          expected={@expected}
          held={@held}
          ticked={@papers}
          on.change={@papers = value}
        />
        <FormButtons accept="Send to the desks" on.cancel={@is_open = false}/>
      </form>
    </dialog.AlertDialog>
  }
}
