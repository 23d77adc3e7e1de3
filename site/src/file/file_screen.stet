// One file: who it's for, what each desk has said, and what happens next.
import icons { Icon }
import /share/objections { Slip }
import /share/stages { Stage }
import /src/files { EventView, FileView, Paper }
import ../display { StageBadge, day_and_time }
import ../journey { SlipContents }
import ../layout { StaffLayout }
import ./at_home { AtHome }
import ./counter_menu { CounterMenu }
import ./desk_card { DeskCard }
import ./next_step { NextStep }
import ./papers { is_held, whereabouts }

view FileScreen(number: Int) at "/files/{number}" in StaffLayout {
  live file = await Server.files.get(number)

  <title>"File {number}"</title>
  <header>
    <hgroup>
      <h1>{@file.applicant.name}</h1>
      <p>{subtitle(@file)}</p>
    </hgroup>
    <StageBadge stage={@file.stage}/>
    if @file.may_work_counter { <CounterMenu file={@file}/> }
  </header>
  <NextStep file={@file}/>
  <div class="with-aside">
    <div class="sections">
      <section class="stack" aria-label="Desks">
        <h2>"Desks"</h2>
        for desk in @file.desks {
          <DeskCard visit={@file.visit} desk={desk} rewordings={@file.rewordings}/>
        }
      </section>
      <div class="columns">
        <AtHome file={@file}/>
        if @file.slip is some(slip) { <SlipPreview slip={slip} stage={@file.stage}/> }
      </div>
    </div>
    <aside class="sections">
      if @file.may_work_counter {
        <Printouts number={number} slip_count={@file.visit.slip_count}/>
      }
      <Papers papers={@file.papers}/>
      <History events={@file.history}/>
    </aside>
  </div>
}

fn subtitle(file: FileView) -> Text {
  parts: List<Text> = [
    "File {file.number}",
    file.service,
    file.applicant.address,
    file.applicant.phone,
  ]
  parts.filter(part => not part.is_blank()).join(" · ")
}

view SlipPreview(slip: Slip, stage: Stage) {
  <section class="stack wide">
    <h2>
      if stage is :with_desks | :awaiting_consent { "The slip so far" } else { "The slip" }
    </h2>
    <div class="card stack">
      <SlipContents slip={slip}/>
    </div>
  </section>
}

view Printouts(number: Int, slip_count: Int) {
  <section class="stack">
    <h2>"For the applicant"</h2>
    <div class="row">
      <a class="button" href="/files/{number}/receipt"><Icon name={icons.printer}/>"Receipt"</a>
      for slip in 1..=slip_count {
        <a class="button" href="/files/{number}/slips/{slip}">
          <Icon name={icons.printer}/>"Slip {slip}"
        </a>
      }
    </div>
  </section>
}

view Papers(papers: [Paper]) {
  <section class="stack">
    <h2>"Papers"</h2>
    <ul class="papers">
      for paper in papers {
        <li class.muted={not is_held(paper)}>
          <Icon name={if is_held(paper) { icons.file_text } else { icons.circle_dashed }}/>
          <span>{paper.name}</span>
          <small>{whereabouts(paper)}</small>
        </li>
      }
    </ul>
  </section>
}

view History(events: [EventView]) {
  <section class="stack">
    <h2>"History"</h2>
    <ol class="history">
      for event in events {
        <li>
          <strong>{event.summary}</strong>
          for i, detail in event.details key i { <p>{detail}</p> }
          <small>"{event.by} · {day_and_time(event.at)}"</small>
        </li>
      }
    </ol>
  </section>
}
