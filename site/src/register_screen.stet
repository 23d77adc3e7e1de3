// Every file that the user may see.
import extra/data_table { FilterOption, Query }
import widgets/tabs
import /share/stages { Stage }
import /src/register { Row, Shelf }
import ./display { StageBadge, day }
import ./layout { StaffLayout }

fn columns_for(shelf: Shelf) -> List<data_table.Column> {
  stages = Stage.all.filter(stage => (stage is :completed | :withdrawn) == (shelf is :closed))
  options = stages.map(stage => FilterOption { value: stage.name, label: stage.label })
  [
    data_table.column("name", "Applicant", cell_class: "wrap"),
    data_table.column("number", "File", numeric: true),
    data_table.column("service", "Service", cell_class: "wrap"),
    data_table.column("stage", "Stage", options: options),
    data_table.column("since", "Since"),
    data_table.column("returns", "Times returned", numeric: true),
  ]
}

view RegisterScreen(
  edit shelf: Shelf = :open,
  edit search: Text = "",
  edit filter: Text = "",
  edit sort: Text = "",
  edit page: Int = 1,
  edit page_size: Int = 25,
) at "/files" in StaffLayout {
  live query = Query {
    search: @search,
    filter: @filter,
    sort: @sort,
    page: @page,
    page_size: @page_size,
  }

  live found = await Server.register.list(@shelf, Query {
    search: @search,
    filter: @filter,
    sort: @sort,
    page: @page,
    page_size: @page_size,
  })

  live columns = columns_for(@shelf)
  live table = data_table.table(
    @found.rows,
    row => "{row.number}",
    @columns,
    @query,
    default_sort: "-number",
    server_total: @found.total,
    is_loading: @found.query != @query,
    on.query: (@search, @filter, @sort, @page, @page_size) = value.parts(),
  )

  <title>"Files"</title>
  <h1>"Files"</h1>
  <tabs.Tabs
    id="shelves"
    aria-label="Shelves"
    items={Shelf.all}
    selected={@shelf}
    on.select={(@shelf, @filter, @page) = (value, "", 1)}
  >
    view label(tab) {
      if tab is :open { "Open" } else { "Closed" }
    }
  </tabs.Tabs>
  <tabs.Panel id="shelves">
    <data_table.DataTable
      table={@table}
      label="Files"
      empty="There are no {@shelf.name} files."
      cell={Cell}
    />
  </tabs.Panel>
}

view Cell(row: Row, field: Text) {
  match field {
    "name" => <div class="two-lines">
      <a class="row-link" href="/files/{row.number}">{row.name}</a>
      <small class="muted">{row.address}</small>
    </div>
    "number" => "{row.number}"
    "service" => "{row.service}"
    "stage" => <StageBadge stage={row.stage}/>
    "since" => "{day(row.since)}"
    else => "{row.returns}"
  }
}
