// What one desk has said about a file.
import icons { Icon }
import /src/files { DeskView, ObjectionView }
import ../display { day_and_time }

pub view DeskCard(number: Int, desk: DeskView) {
  <article class="card desk" aria-label={desk.name}>
    <div class="row">
      <Verdict desk={desk}/>
      <div class="title">
        <h3>{desk.name}</h3>
        <small class="muted">{progress(desk)}</small>
      </div>
      if desk.may_answer {
        <a
          class="button"
          class.primary={desk.answer is none}
          href="/files/{number}/desks/{desk.id}"
          aria-label="Answer for {desk.name}"
        >
          if desk.answer is none { "Answer" } else { "Change answer" }
        </a>
      }
    </div>
    for raised in desk.objections key raised.objection.document { <ObjectionRow raised={raised}/> }
  </article>
}

fn progress(desk: DeskView) -> Text {
  if desk.answer is some(answer) {
    verdict = if desk.objections.is_empty() { "Cleared" } else { "Objected" }
    return "{verdict} · {answer.by} · {day_and_time(answer.at)}"
  }

  if not desk.is_awaited { return "Didn't answer" }
  if desk.officers.is_empty() {
    return "Nobody sits here. Ask the chief officer to seat someone."
  }

  "Waiting for {desk.officers.join(" or ")}"
}

view Verdict(desk: DeskView) {
  if desk.answer is none {
    <span class="verdict muted"><Icon name={icons.hourglass}/></span>
  } else if desk.objections.is_empty() {
    <span class="verdict success"><Icon name={icons.check}/></span>
  } else {
    <span class="verdict danger"><Icon name={icons.flag}/></span>
  }
}

view ObjectionRow(raised: ObjectionView) {
  <div class="objection">
    <p>
      <strong>"{raised.document_name}: {raised.objection.fault.name}"</strong>
      if not raised.objection.reason.is_empty() { <span>{raised.objection.reason}</span> }
    </p>
  </div>
}
