// The form in which a desk goes through a file's papers and gives its answer.
import calls
import router
import unicode
import widgets/menus
import widgets/toasts
import /share/entries { DocumentId }
import /share/objections { Fault, Objection, Standing, finding }
import /share/words { Note }
import /src/answers { Sheet }
import /src/files { Paper }
import ../forms { FormButtons }
import ../layout { StaffLayout }
import ./file_screen { whereabouts }

// What the officer has entered for one document so far. With no fault, it isn't an objection.
data Mark { fault: Fault? = none, reason: Text = "", needs_new: Bool = false }

fn Mark.new(objection: Objection) -> Mark {
  Mark { fault: objection.fault, reason: objection.reason, needs_new: objection.needs_new }
}

// The tick is kept while it's hidden, in case the officer goes back to Faulty.
fn Mark.without_hidden_tick(self) -> Mark {
  Mark { ..self, needs_new: @needs_new and @fault is some(:faulty) }
}

// As it would be sent.
fn Mark.tidied(self) -> Mark {
  Mark { ..@without_hidden_tick(), reason: unicode.trim(@reason) }
}

// What will become of this objection. The server refuses an answer for which that's no longer so.
fn forecast(sheet: Sheet, paper: Paper, mark: Mark) -> Standing {
  tidy = mark.tidied()
  is_repeated = sheet.on_last_slip.any(it => it.document == paper.id and Mark(it) == tidy)
  if is_repeated or not paper.is_unchanged { return :stands }

  ruling = sheet.rulings.first_where(
    it => it.objection.document == paper.id and Mark(it.objection) == tidy
  ) else return :awaits_consent
  if ruling.has_consent { :has_consent } else { :refused }
}

fn objection_for(paper: Paper, mark: Mark) -> Objection? {
  fault = try mark.fault
  reason = Note.of(unicode.trim(mark.reason))
    else fail calls.invalid("Keep the note on “{paper.name}” to 300 characters.")
  if fault is :faulty and reason.is_empty() {
    fail calls.invalid("Say what's wrong with “{paper.name}”.")
  }

  Objection { document: paper.id, fault, reason, needs_new: mark.without_hidden_tick().needs_new }
}

view AnswerScreen(number: Int, desk: Text) at "/files/{number}/desks/{desk}" in StaffLayout {
  live sheet = await Server.answers.sheet(number, desk)

  <title>"Answer file {number}"</title>
  <hgroup>
    <h1>"Answer for {@sheet.desk_name}"</h1>
    <p><a href="/files/{number}">"File {number}"</a> " · {@sheet.applicant} · {@sheet.service}"</p>
  </hgroup>
  <p class="alert primary">
    if @sheet.basis.round.slip_count == 0 {
      "Name everything now. Once the file has been returned, a new objection to an unchanged document needs the chief officer's consent."
    } else {
      "This applicant has been sent back before. A new objection to an unchanged document needs the chief officer's consent."
    }
  </p>
  <AnswerForm key={@sheet.basis.round.slip_count} sheet={@sheet}/>
}

fn laid_over(
  saved: Map<DocumentId, Mark>,
  changes: Map<DocumentId, Mark>,
) -> Map<DocumentId, Mark> {
  var marks = copy saved
  for id, mark in changes { marks[id] = mark }
  marks
}

// This keeps only the officer's own changes, so that a colleague's answer comes in beside them.
view AnswerForm(sheet: Sheet) {
  live decision = calls.deciding_on(sheet.basis)
  live saved =
    Map.of((sheet.basis.earlier else []) + sheet.basis.carried, it => (it.document, Mark(it)))
  var changes = Map<DocumentId, Mark>()
  live marks = laid_over(@saved, @changes)
  live shown = sheet.papers + sheet.other_documents.filter(paper => @marks.has(paper.id))
  live others = sheet.other_documents.filter(paper => not @marks.has(paper.id))
  live objected = @shown.filter(paper => @marks.get(paper.id)?.fault is not none)
  live has_unsent =
    @shown.any(paper => (@marks.get(paper.id) else Mark {}) != (@saved.get(paper.id) else Mark {}))

  // Cancel and sending leave by code, so they aren't asked about.
  task guard_unsent {
    run while @has_unsent

    await router.ask_before_leaving("Leave without sending your answer?")
  }

  fn send() {
    objections = @shown.filter_map(paper => objection_for(paper, try @marks.get(paper.id)))
    told = @objected.filter_map(paper => forecast(sheet, paper, try @marks.get(paper.id)))
    await Server.answers.give(@decision.seen, objections, told: told)
    toasts.show("Your answer on file {sheet.basis.round.number} is saved.", kind: :success)
    router.push("/")
  }

  <form data-never-store="" on.submit={await send()}>
    <ul class="list">
      for paper in @shown {
        mark = @marks.get(paper.id) else Mark {}
        <MarkRow
          paper={paper}
          mark={mark}
          standing={forecast(sheet, paper, mark)}
          saved={@saved.get(paper.id) else Mark {}}
          asked={sheet.on_last_slip}
          refused={sheet.basis.refused}
          on.mark={@changes[paper.id] = value}
        />
      }
    </ul>
    if not @others.is_empty() {
      <menus.Menu class="link" type="button">
        view label() { "Ask for another document…" }
        for paper in @others {
          <menus.MenuItem on.click={@changes[paper.id] = Mark { fault: :missing }}>
            {paper.name}
          </menus.MenuItem>
        }
      </menus.Menu>
    }
    <FormButtons
      accept={
        if @objected.is_empty() {
          "Clear this file"
        } else {
          "Send {@objected.size.with_noun("objection", "objections")}"
        }
      }
      on.cancel={router.push("/files/{sheet.basis.round.number}")}
    />
  </form>
}

// `asked` has the last slip's objections, and `refused` the words that would end an unmet one.
view MarkRow(
  paper: Paper,
  mark: Mark,
  standing: Standing,
  saved: Mark,
  asked: [Objection],
  refused: [Objection],
  on.mark: Mark,
) {
  live is_held = paper.is_old or paper.is_new
  live unmet =
    asked.filter(it => it.document == paper.id and paper.is_unchanged).map(it => Mark(it))
  live tidy = mark.tidied()
  live is_repeated = @unmet.has(@tidy)
  live ends_unmet = refused.any(it => it.document == paper.id and Mark(it) == @tidy)

  <li class="mark">
    <div>
      <strong>{paper.name}</strong>
      <small>
        <span class.danger={not @is_held}>{whereabouts(paper.is_old, paper.is_new)}</span>
      </small>
    </div>
    <FaultButtons
      name={paper.name}
      is_held={@is_held}
      fault={mark.fault}
      on.choose={on.mark(Mark { ..mark, fault: value })}
    />
    if mark.fault is not none {
      <input
        class="below"
        aria-label="Note on {paper.name}"
        placeholder={
          if mark.fault is some(:faulty) {
            "What's wrong, in words for the applicant"
          } else {
            "A note for the applicant, if one is needed"
          }
        }
        value={mark.reason}
        on.input={on.mark(Mark { ..mark, reason: value })}
      />
      if mark.fault is some(:faulty) {
        <label class="below">
          <input
            type="checkbox"
            aria-label="{paper.name}: needs a new one"
            checked={mark.needs_new}
            on.change={on.mark(Mark { ..mark, needs_new: checked })}
          />
          "It needs a new one, and correcting it won't do"
        </label>
      }
      match standing {
        :stands => if @is_repeated {
          <p class="below muted">"Repeated from the last slip, since the document hasn't come."</p>
        }
        :awaits_consent => <p class="below warning">
          "This will need the chief officer's consent."
        </p>
        :has_consent => <p class="below muted">"This already has the chief officer's consent."</p>
        :refused => <p class="below warning">
          if @ends_unmet {
            "The chief officer has already refused these words, so they won't count, and sending them ends your desk's objection altogether."
          } else {
            "The chief officer has already refused this objection, so it won't count."
          }
        </p>
      }
    }
    if saved.fault is some(fault) and mark.without_hidden_tick() != saved {
      <p class="below muted">
        "This replaces your desk's objection that it's {finding(fault, saved.needs_new)}. "
        if not saved.reason.is_empty() { "“{saved.reason}”" }
      </p>
    }
    for i, earlier in @unmet key i {
      if @is_repeated or @unmet[..i].has(earlier) { continue }
      <p class="below muted">
        "The last slip asked for this, and it hasn't come. "
        if not earlier.reason.is_empty() { "“{earlier.reason}” " }
        if earlier.needs_new { "It needs a new one. " }
        <button
          type="button"
          class="link"
          aria-label="Ask again for {paper.name}"
          on.click={on.mark(earlier)}
        >
          "Ask again"
        </button>
      </p>
    }
  </li>
}

view FaultButtons(name: Str, is_held: Bool, fault: Fault?, on.choose: Fault?) {
  <div class="segmented" role="group" aria-label={name}>
    <button
      type="button"
      aria-label="{name}: no objection"
      aria-pressed={fault is none}
      on.click={on.choose(none)}
    >
      "No objection"
    </button>
    <button
      type="button"
      class="objects"
      aria-label="{name}: missing"
      aria-pressed={fault is some(:missing)}
      on.click={on.choose(:missing)}
    >
      "Missing"
    </button>
    <button
      type="button"
      class="objects"
      aria-label="{name}: faulty"
      aria-pressed={fault is some(:faulty)}
      disabled={not is_held}
      on.click={on.choose(:faulty)}
    >
      "Faulty"
    </button>
  </div>
}
