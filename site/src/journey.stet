// A journey to fetch documents, drawn as a line of stops.
import icons { Icon }
import /share/entries { Document, DocumentId, Place }
import /share/objections { Objection, Slip }
import /share/steps { Step }
import ./wording { Say, named, say }

data Stop { place: Place, steps: List<Step> }

// Only neighbors share a stop, so the steps stay in their order.
fn stops_of(steps: [Step]) -> List<Stop> {
  var stops = List<Stop>()
  for step in steps {
    if stops.last()?.place != step.place { stops.push(Stop { place: step.place, steps: [] }) }
    stops[stops.size - 1].steps.push(step)
  }

  stops
}

fn name_of(document: Document) -> Text { named(document.name, document.nepali_name) }

// A correction shows the faulty copy, as well as what the catalog lists for it.
fn faulty_copy(step: Step) -> List<Text> {
  if step.method == :correct { [say(:faulty_copy(name_of(step.document)))] } else { [] }
}

// The names of the papers that the applicant already has, and will be asked to show on the way.
// Two papers may have one name, so they're told apart by their ids.
fn to_take_along(steps: [Step], in_hand: [DocumentId], at_home: [DocumentId]) -> List<Text> {
  var names = List<Text>(), seen = Set<DocumentId>()
  for step in steps {
    names += faulty_copy(step)
    for shown in step.show {
      if not seen.add(shown.id) { continue }
      if in_hand.has(shown.id) { names.push(name_of(shown.details)) }
      if at_home.has(shown.id) { names.push(say(:at_home(name_of(shown.details)))) }
    }
  }

  names
}

// If several desks made the same objection, with or without a tick, the applicant reads it once.
fn objections_to(id: Str, objections: [Objection]) -> List<Objection> {
  var distinct = List<Objection>()
  for objection in objections {
    if objection.document == id {
      distinct.push_unique(Objection { ..objection, needs_new: false })
    }
  }

  distinct
}

// What's to be brought from home has no place in the order, so it's apart from the stops.
pub view SlipContents(slip: Slip) {
  if not slip.steps.is_empty() {
    <Journey
      steps={slip.steps}
      in_hand={slip.in_hand}
      at_home={slip.at_home}
      objections={slip.objections}
    />
  }
  if not slip.from_home.is_empty() {
    <div class="from-home">
      <span class="marker" aria-hidden="true"><Icon name={icons.house}/></span>
      <div>
        <h3>{say(:from_home)}</h3>
        <ul class="steps">
          for entry in slip.from_home {
            <li class="step">
              <h4>{name_of(entry.details)}</h4>
              <Reasons
                objections={objections_to(entry.id, slip.objections)}
                if_faulty={Say.faulty_in_file}
              />
            </li>
          }
        </ul>
      </div>
    </div>
  }
}

pub view Journey(
  steps: [Step],
  in_hand: [DocumentId],
  at_home: [DocumentId] = [],
  objections: [Objection] = [],
) {
  live take_along = to_take_along(steps, in_hand, at_home)

  if not @take_along.is_empty() {
    <p class="take-along">
      <Icon name={icons.backpack}/><span>{say(:take_along(@take_along.join(", ")))}</span>
    </p>
  }
  <ol class="stops">
    for i, stop in stops_of(steps) key i {
      <li class="stop">
        <span class="marker" aria-hidden="true"><Icon name={icons.map_pin}/></span>
        <div>
          <h3>"{say(:stop(i + 1))}: {named(stop.place.name, stop.place.nepali_name)}"</h3>
          <p class="muted">{stop.place.directions}</p>
          <ol class="steps">
            for step in stop.steps {
              <StepItem step={step} steps={steps} objections={objections_to(step.id, objections)}/>
            }
          </ol>
        </div>
      </li>
    }
  </ol>
}

view StepItem(step: Step, steps: [Step], objections: [Objection]) {
  live leads_to =
    steps.filter(it => it.document.requires.has(step.id)).map(it => name_of(it.document))
  live to_show = faulty_copy(step) + step.show.map(it => name_of(it.details))

  // A slip from before there were corrections has no method, and keeps its words.
  live if_faulty = if step.method == :issue { Say.get_new } else { Say.get_corrected }

  <li class="step">
    <h4>{name_of(step.document)}</h4>
    <Reasons objections={objections} if_faulty={@if_faulty}/>
    if objections.is_empty() and not @leads_to.is_empty() {
      <p class="why">{say(:needed_for(@leads_to.join(", ")))}</p>
    }
    if not @to_show.is_empty() { <p class="show">{say(:show(@to_show.join(", ")))}</p> }
    if not step.document.advice.is_empty() { <p class="muted">{step.document.advice}</p> }
  </li>
}

view Reasons(objections: [Objection], if_faulty: Say) {
  for i, objection in objections key i {
    <p class="why">
      <strong>
        {say(if objection.fault is :missing { :missing } else { if_faulty })}
      </strong>
      if not objection.reason.is_empty() { ": {objection.reason}" }
    </p>
  }
}
