// The form in which a desk goes through a file's papers and gives its answer.
import calls
import router
import widgets/menus
import widgets/toasts
import /share/entries { DocumentId }
import /src/answers { Sheet }
import ../forms { FormButtons }
import ../layout { StaffLayout }
import ./entered { Entered, forecast_for, objection_for, unmet_for }
import ./paper_row { PaperRow }

view AnswerScreen(number: Int, desk: Text) at "/files/{number}/desks/{desk}" in StaffLayout {
  live sheet = await Server.answers.sheet(number, desk)

  <title>"Answer file {number}"</title>
  <hgroup>
    <h1>"Answer for {@sheet.desk_name}"</h1>
    <p><a href="/files/{number}">"File {number}"</a> " · {@sheet.applicant} · {@sheet.service}"</p>
  </hgroup>
  <p class="alert primary">
    if @sheet.basis.visit.slip_count == 0 {
      "Name everything now. Once the file has been returned, a new objection to an unchanged document needs the chief officer's consent."
    } else {
      "This applicant has been sent back before. A new objection to an unchanged document needs the chief officer's consent."
    }
  </p>
  <AnswerForm key={@sheet.basis.visit.slip_count} sheet={@sheet}/>
}

fn laid_over(
  saved: Map<DocumentId, Entered>,
  changes: Map<DocumentId, Entered>,
) -> Map<DocumentId, Entered> {
  var entries = copy saved
  for id, entered in changes { entries[id] = entered }
  entries
}

// This keeps only the officer's own changes, so that a colleague's answer comes in beside them.
view AnswerForm(sheet: Sheet) {
  live decision = calls.deciding_on(sheet.basis)
  live saved =
    Map.of((sheet.basis.earlier else []) + sheet.basis.carried, it => (it.document, Entered(it)))
  var changes = Map<DocumentId, Entered>()
  live entries = laid_over(@saved, @changes)
  live shown = sheet.papers + sheet.other_documents.filter(paper => @entries.has(paper.id))
  live others = sheet.other_documents.filter(paper => not @entries.has(paper.id))
  live objected = @shown.filter(paper => @entries.get(paper.id)?.fault is not none)
  live has_unsent = @shown.any(
    paper => (@entries.get(paper.id) else Entered {}) != (@saved.get(paper.id) else Entered {})
  )

  // Cancel and sending leave by code, so they aren't asked about.
  task guard_unsent {
    run while @has_unsent

    await router.ask_before_leaving("Leave without sending your answer?")
  }

  fn send() {
    objections = @shown.filter_map(paper => objection_for(paper, try @entries.get(paper.id)))
    told =
      @objected.filter_map(paper => forecast_for(sheet, paper, try @entries.get(paper.id)).standing)
    await Server.answers.give(@decision.seen, objections, told: told)
    toasts.show("Your answer on file {sheet.basis.visit.number} is saved.", kind: :success)
    router.push("/")
  }

  <form data-never-store="" on.submit={await send()}>
    <ul class="list">
      for paper in @shown {
        entered = @entries.get(paper.id) else Entered {}
        <PaperRow
          paper={paper}
          entered={entered}
          forecast={forecast_for(sheet, paper, entered)}
          saved={@saved.get(paper.id) else Entered {}}
          unmet={unmet_for(sheet, paper)}
          on.enter={@changes[paper.id] = value}
        />
      }
    </ul>
    if not @others.is_empty() {
      <menus.Menu class="link" type="button">
        view label() { "Ask for another document…" }
        for paper in @others {
          <menus.MenuItem on.click={@changes[paper.id] = Entered { fault: :missing }}>
            {paper.name}
          </menus.MenuItem>
        }
      </menus.Menu>
    }
    <FormButtons
      accept={
        if @objected.is_empty() {
          "Clear this file"
        } else {
          "Send {@objected.size.with_noun("objection", "objections")}"
        }
      }
      on.cancel={router.push("/files/{sheet.basis.visit.number}")}
    />
  </form>
}
