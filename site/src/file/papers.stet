// Whether a file has a paper, and since when.
import /src/files { Paper }

// It's in the file if it was handed in on this visit or an earlier one. A mark doesn't count.
pub fn is_held(paper: Paper) -> Bool { paper.is_old or paper.is_new }

pub fn whereabouts(paper: Paper) -> Str {
  match (paper.is_old, paper.is_new) {
    (false, false) => "Not in the file"
    (false, true) => "Handed in"
    (true, true) => "New copy"
    (true, false) => "Unchanged"
  }
}
