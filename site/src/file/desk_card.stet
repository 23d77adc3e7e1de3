// What one desk has said about a file.
import calls
import icons { Icon }
import /share/objections { finding }
import /src/consent { Question }
import /src/files { DeskView, ObjectionView, Rewording, Visit }
import ../display { day_and_time }

pub view DeskCard(visit: Visit, desk: DeskView, rewordings: [Rewording]) {
  <article class="card desk" aria-label={desk.name}>
    <div class="row">
      <Verdict desk={desk}/>
      <div class="title">
        <h3>{desk.name}</h3>
        <small class="muted">{progress(desk)}</small>
      </div>
      if desk.may_answer {
        <a
          class="button"
          class.primary={desk.answer is none}
          href="/files/{visit.number}/desks/{desk.id}"
          aria-label="Answer for {desk.name}"
        >
          if desk.answer is none { "Answer" } else { "Change answer" }
        </a>
      }
    </div>
    for raised in desk.objections key raised.objection.document {
      <ObjectionRow
        visit={visit}
        raised={raised}
        rewordings={rewordings.filter(it => it.now == raised.objection)}
      />
    }
  </article>
}

fn progress(desk: DeskView) -> Text {
  if desk.answer is some(answer) {
    verdict = if desk.objections.is_empty() { "Cleared" } else { "Objected" }
    return "{verdict} · {answer.by} · {day_and_time(answer.at)}"
  }

  if not desk.is_awaited { return "Didn't answer" }
  if desk.officers.is_empty() {
    return "Nobody sits here. Ask the chief officer to seat someone."
  }

  "Waiting for {desk.officers.join(" or ")}"
}

view Verdict(desk: DeskView) {
  if desk.answer is none {
    <span class="verdict muted"><Icon name={icons.hourglass}/></span>
  } else if desk.objections.is_empty() {
    <span class="verdict success"><Icon name={icons.check}/></span>
  } else {
    <span class="verdict danger"><Icon name={icons.flag}/></span>
  }
}

// A decision covers every desk that uses these words, so `rewordings` may be another desk's.
view ObjectionRow(visit: Visit, raised: ObjectionView, rewordings: [Rewording]) {
  <div class="objection">
    <p class.refused={raised.standing is :refused}>
      <strong>
        "{raised.document_name}: {finding(raised.objection.fault, raised.objection.needs_new)}"
      </strong>
      if not raised.objection.reason.is_empty() { <span>{raised.objection.reason}</span> }
    </p>
    match raised.standing {
      :stands => {}
      :awaits_consent => <span class="badge warning">"Needs consent"</span>
      :has_consent => <span class="badge">"Consent given"</span>
      :refused => <span class="badge">"Consent refused"</span>
    }
    if raised.may_decide {
      <ConsentButtons
        question={Question {
          visit,
          objection: raised.objection,
          standing: raised.standing,
          rewordings,
        }}
      />
    }
    for i, rewording in rewordings key i {
      <small class="rewording">
        "On the last slip, {rewording.desk_name} said that it's {finding(rewording.was.fault, rewording.was.needs_new)}. "
        if not rewording.was.reason.is_empty() { "“{rewording.was.reason}” " }
        if raised.standing is :refused {
          "That desk's objection has ended altogether."
        } else if raised.may_decide {
          <span class="warning">"Refusing ends that desk's objection altogether."</span>
        }
      </small>
    }
  </div>
}

view ConsentButtons(question: Question) {
  live decision = calls.deciding_on(question)

  fn decide(has_consent: Bool) { await Server.consent.decide(@decision.seen, has_consent) }

  match question.standing {
    :stands => {}
    :awaits_consent => {
      <button on.click={await decide(false)}>"Refuse"</button>
      <button on.click={await decide(true)}>"Consent"</button>
    }
    :has_consent => <button class="link" on.click={await decide(false)}>"Refuse after all"</button>
    :refused => <button class="link" on.click={await decide(true)}>"Consent after all"</button>
  }
}
