// The first screen that the staff see has the files that are waiting for them.
import icons { Icon }
import router
import widgets/relative_time { RelativeTime }
import /share/stages { Stage }
import /src/account
import /src/catalog
import /src/register { Row, Work }
import ./display { StageBadge }
import ./first_steps { FirstSteps }
import ./layout { StaffLayout }

const office_stages: List<Stage> = [
  :with_desks, :awaiting_consent, :ready_to_return, :ready_to_complete,
]

view HomeScreen() at "/" in StaffLayout {
  live me = await Server.account.me()
  live listed = await Server.catalog.all()
  live work = await Server.register.my_work()
  live is_set_up = not @listed.services.is_empty()

  <title>"Today"</title>
  <header>
    <hgroup><h1>"Namaste, {@me.name}"</h1><p>{@listed.office.name}</p></hgroup>
    if @me.allowed.has(:work_counter) and @is_set_up {
      <Finder/>
      <a class="button primary" href="/files/new"><Icon name={icons.folder_plus}/>"Open a file"</a>
    }
  </header>
  if not @is_set_up { <FirstSteps may_set_up={@listed.may_edit}/> }
  if @is_set_up or not @work.in_office.is_empty() { <Workload work={@work}/> }
}

// For when an applicant comes back to the counter.
view Finder() {
  fn find(search: Text) { router.push("/files?search={search}") }

  <form role="search" data-never-store="" on.submit={find(form)}>
    <input
      type="search"
      name="search"
      aria-label="Find a file"
      placeholder="Name, number or phone"
    />
  </form>
}

view Workload(work: Work) {
  if work.at_counter is not none {
    <dl class="stats">
      for stage in office_stages key stage {
        <div>
          <dt><a href="/files?filter=stage:{stage.name}">{stage.label}</a></dt>
          <dd>"{work.in_office.count(other => other == stage)}"</dd>
        </div>
      }
    </dl>
  } else if work.desks.is_empty() {
    <p class="empty">"You don't sit at a desk yet. The chief officer can seat you at one."</p>
  }
  if work.to_decide is some(rows) { <Queue title="For your consent" rows={rows}/> }
  if work.at_counter is some(rows) { <Queue title="At the counter" rows={rows}/> }
  for desk in work.desks {
    <Queue title="At your desk: {desk.name}" rows={desk.rows} desk={desk.id}/>
  }
}

// A desk's rows lead straight to its answer.
view Queue(title: Str, rows: [Row], desk: Str? = none) {
  <section class="card" aria-label={title}>
    <h2>{title}</h2>
    if rows.is_empty() { <p class="muted">"Nobody is waiting."</p> }
    <ul class="list queue">
      for row in rows {
        <li>
          <div>
            <a
              href={
                if desk is some(id) {
                  "/files/{row.number}/desks/{id}"
                } else {
                  "/files/{row.number}"
                }
              }
            >
              {row.name}
            </a>
            <small>
              "File {row.number} · {row.service} · "
              <RelativeTime at={row.since} is_past={true}/>
            </small>
          </div>
          if row.returns > 0 { <span class="badge">"Visit {row.returns + 1}"</span> }
          if desk is none { <StageBadge stage={row.stage}/> }
          <Icon name={icons.chevron_right}/>
        </li>
      }
    </ul>
  </section>
}
