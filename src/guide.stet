// What anyone can look up before their first journey: what to bring, and how to get it.
import server/backend { User }
import /share/entries { Document, Entry, Ids, Service }
import /share/steps { Step }
import ./catalog
import ./itinerary
import ./requirements
import ./services
import ./state { State }

export query offered(_user: User?, db: State) -> List<Entry<Service>> by anyone {
  catalog.by_name(db.services.all().to_list(), service => service.name)
}

// `on_the_way` has the documents that are only needed to obtain those `to_bring`.
pub data Advice {
  to_bring: List<Entry<Document>>,
  on_the_way: List<Entry<Document>>,
  steps: List<Step>,
}

export query advice(_user: User?, db: State, service: Text, in_hand: Ids) -> Advice by anyone {
  asked = services.find(db, service).documents
  sources = db.sources()
  involved = requirements.needed(sources.documents, :issuing, asked, [])
    .map(id => Entry { id, details: itinerary.copy_of(sources.documents, id) })
  lacking = asked.filter(id => not in_hand.has(id))
  Advice {
    to_bring: involved.filter(entry => asked.has(entry.id)),
    on_the_way: involved.filter(entry => not asked.has(entry.id)),
    steps: itinerary.plan(sources, lacking, in_hand),
  }
}
