// Where someone works out what to gather before they first come to the office.
import calls
import icons { Icon }
import /share/entries { Document, DocumentId, Entry }
import /src/guide
import ../journey { Journey }
import ../layout { PublicLayout }
import ../wording { named, say }

view ServiceChoice() at "/guide" in PublicLayout {
  live offered = await Server.guide.offered()

  <title>{say(:what_to_bring)}</title>
  <hgroup><h1>{say(:what_to_bring)}</h1><p>{say(:which_service)}</p></hgroup>
  if @offered.is_empty() { <p class="empty">{say(:no_services)}</p> }
  <div class="stack">
    for service in @offered {
      <a class="card choice" href="/guide/{service.id}">
        {named(service.details.name, service.details.nepali_name)}<Icon name={icons.chevron_right}/>
      </a>
    }
  </div>
}

view GuideScreen(id: Text) at "/guide/{id}" in PublicLayout {
  live offered = await Server.guide.offered()
  live from_nothing = await Server.guide.advice(id, [])
  var in_hand = List<DocumentId>()
  live latest = Server.guide.advice(id, @in_hand)
  live shown = calls.keep_previous(@latest)
  live advice = @shown.value else @from_nothing

  service = @offered.first_where(it => it.id == id)?.details else return

  <title>{named(service.name, service.nepali_name)}</title>
  <hgroup>
    <h1>{named(service.name, service.nepali_name)}</h1><p>{say(:tick_what_you_have)}</p>
  </hgroup>
  <div class="card columns">
    <Boxes legend={say(:to_bring)} documents={@advice.to_bring} ticked={edit @in_hand}/>
    <Boxes legend={say(:on_the_way)} documents={@advice.on_the_way} ticked={edit @in_hand}/>
  </div>
  if @advice.steps.is_empty() {
    <p class="alert success" role="status">{say(:have_everything)}</p>
  } else {
    <div class="card stack">
      <h2>{say(:fetch(@advice.steps.size))}</h2>
      <Journey steps={@advice.steps} in_hand={@in_hand}/>
    </div>
  }
}

view Boxes(legend: Str, documents: [Entry<Document>], edit ticked: List<DocumentId>) {
  if documents.is_empty() { return }

  <fieldset class="checklist">
    <legend>{legend}</legend>
    for document in documents {
      <label>
        <input
          type="checkbox"
          checked={@ticked.has(document.id)}
          on.change={
            if checked {
              @ticked.push_unique(document.id)
            } else {
              @ticked.retain(id => id != document.id)
            }
          }
        />
        {named(document.details.name, document.details.nepali_name)}
      </label>
    }
  </fieldset>
}
