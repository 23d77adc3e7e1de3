// The chief officer's figures.
import locale
import /src/report { Tally }
import ./layout { StaffLayout }

const outcomes: [Str] = ["Never sent back", "Sent back once", "Sent back twice or more"]

view ReportScreen() at "/report" in StaffLayout {
  live figures = await Server.report.get()
  live total = @figures.completed.sum()

  <title>"Report"</title>
  <hgroup><h1>"Report"</h1><p>"{@total.with_noun("file", "files")} completed so far"</p></hgroup>
  <dl class="stats">
    for i, count in @figures.completed key i {
      <div>
        <dt>{outcomes[i]}</dt>
        <dd>"{count}"</dd>
        if @total > 0 {
          <dd class="muted">{locale.percent(F64(count) / F64(@total))}</dd>
        }
      </div>
    }
  </dl>
  <div class="columns">
    <Bars title="Why people are sent back" tallies={@figures.objected}>
      "Files that have been returned with an objection to each document."
    </Bars>
    <Bars title="Where files are waiting" tallies={@figures.waiting}>
      "Files that each desk has yet to answer."
    </Bars>
  </div>
}

view Bars(title: Str, tallies: [Tally], children: view()) {
  live longest = max(1, tallies.map(tally => tally.files).max() else 0)

  <section aria-label={title}>
    <hgroup><h2>{title}</h2><p>children()</p></hgroup>
    if tallies.is_empty() { <p class="empty">"There are none yet."</p> }
    for tally in tallies {
      <div class="bar">
        <span>{tally.name}</span>
        <span class="number">"{tally.files}"</span>
        <progress value={tally.files} max={@longest} aria-label={tally.name}></progress>
      </div>
    }
  </section>
}
