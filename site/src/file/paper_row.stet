// One document's row in a desk's form: the officer's choices, and the remarks below them.
import /share/objections { Fault, finding }
import /src/files { Paper }
import ./entered { Entered, Forecast }
import ./papers { is_held, whereabouts }

// `saved` is what the row started with, and `unmet` is what the last slip said of this paper.
pub view PaperRow(
  paper: Paper,
  entered: Entered,
  forecast: Forecast,
  saved: Entered,
  unmet: [Entered],
  on.enter: Entered,
) {
  <li class="paper">
    <div>
      <strong>{paper.name}</strong>
      <small>
        <span class.danger={not is_held(paper)}>{whereabouts(paper)}</span>
      </small>
    </div>
    <FaultButtons
      name={paper.name}
      may_be_faulty={is_held(paper)}
      fault={entered.fault}
      on.choose={on.enter(Entered { ..entered, fault: value })}
    />
    if entered.fault is not none {
      <NoteAndTick name={paper.name} entered={entered} on.enter={on.enter(value)}/>
      <ForecastRemark forecast={forecast}/>
    }
    if entered.without_hidden_tick() != saved { <ReplacedRemark saved={saved}/> }
    if forecast != :repeated {
      for i, asked in unmet key i {
        <UnmetRemark name={paper.name} asked={asked} on.repeat={on.enter(asked)}/>
      }
    }
  </li>
}

view FaultButtons(name: Str, may_be_faulty: Bool, fault: Fault?, on.choose: Fault?) {
  <div class="segmented" role="group" aria-label={name}>
    <button
      type="button"
      aria-label="{name}: no objection"
      aria-pressed={fault is none}
      on.click={on.choose(none)}
    >
      "No objection"
    </button>
    <button
      type="button"
      class="objects"
      aria-label="{name}: missing"
      aria-pressed={fault is some(:missing)}
      on.click={on.choose(:missing)}
    >
      "Missing"
    </button>
    <button
      type="button"
      class="objects"
      aria-label="{name}: faulty"
      aria-pressed={fault is some(:faulty)}
      disabled={not may_be_faulty}
      on.click={on.choose(:faulty)}
    >
      "Faulty"
    </button>
  </div>
}

view NoteAndTick(name: Str, entered: Entered, on.enter: Entered) {
  <input
    class="below"
    aria-label="Note on {name}"
    placeholder={
      if entered.fault is some(:faulty) {
        "What's wrong, in words for the applicant"
      } else {
        "A note for the applicant, if one is needed"
      }
    }
    value={entered.reason}
    on.input={on.enter(Entered { ..entered, reason: value })}
  />
  if entered.fault is some(:faulty) {
    <label class="below">
      <input
        type="checkbox"
        aria-label="{name}: needs a new one"
        checked={entered.needs_new}
        on.change={on.enter(Entered { ..entered, needs_new: checked })}
      />
      "It needs a new one, and correcting it won't do"
    </label>
  }
}

view ForecastRemark(forecast: Forecast) {
  match forecast {
    :free => {}
    :repeated => <p class="below muted">
      "Repeated from the last slip, since the document hasn't come."
    </p>
    :needs_consent => <p class="below warning">"This will need the chief officer's consent."</p>
    :has_consent => <p class="below muted">"This already has the chief officer's consent."</p>
    :refused => <p class="below warning">
      "The chief officer has already refused this objection, so it won't count."
    </p>
    :refused_and_ends_unmet => <p class="below warning">
      "The chief officer has already refused these words, so they won't count, and sending them ends your desk's objection altogether."
    </p>
  }
}

view ReplacedRemark(saved: Entered) {
  fault = saved.fault else return

  <p class="below muted">
    "This replaces your desk's objection that it's {finding(fault, saved.needs_new)}. "
    if not saved.reason.is_empty() { "“{saved.reason}”" }
  </p>
}

view UnmetRemark(name: Str, asked: Entered, on.repeat) {
  <p class="below muted">
    "The last slip asked for this, and it hasn't come. "
    if not asked.reason.is_empty() { "“{asked.reason}” " }
    if asked.needs_new { "It needs a new one. " }
    <button type="button" class="link" aria-label="Ask again for {name}" on.click={on.repeat()}>
      "Ask again"
    </button>
  </p>
}
