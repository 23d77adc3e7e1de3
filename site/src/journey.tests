import messages
import /share/entries { Entry }

with Intl = messages.English {}

type Whereabouts = nowhere | in_hand | at_home | faulty

// With only two names, papers often share one.
data Paper { is_named_first: Bool, whereabouts: Whereabouts, shows: [Bool; 4] }

fn document_for(paper: Paper) -> Document {
  Document { name: if paper.is_named_first { "First" } else { "Second" }, place: "ward" }
}

fn positions(papers: [Paper], kinds: [Whereabouts]) -> List<Int> {
  List.filled_by(papers.size, i => i).filter(i => kinds.has(papers[i].whereabouts))
}

test "what to take along has one entry for each paper, whatever they're called" (
  papers: [Paper; 4],
) {
  fetched = positions(papers, [:nowhere, :faulty])
  steps = fetched.map(i => Step {
    id: "{i}",
    document: document_for(papers[i]),
    place: Place { name: "Ward" },
    show: List
      .filled_by(i, j => j)
      .filter(j => papers[i].shows[j])
      .map(j => Entry { id: "{j}", details: document_for(papers[j]) }),
    method: if papers[i].whereabouts is :faulty { :correct } else { :issue },
  })

  var wanted = List<Text>()
  for j, paper in papers {
    (name, is_shown) = (document_for(paper).name, fetched.any(i => j < i and papers[i].shows[j]))
    match paper.whereabouts {
      :faulty => wanted.push("{name} (faulty copy)")
      :in_hand if is_shown => wanted.push(name)
      :at_home if is_shown => wanted.push("{name} (at home)")
      else => {}
    }
  }

  in_hand = positions(papers, [:in_hand]).map(i => "{i}")
  at_home = positions(papers, [:at_home]).map(i => "{i}")
  expect to_take_along(steps, in_hand, at_home).sorted() == wanted.sorted()
}
