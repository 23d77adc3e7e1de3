// An objection on the last slip is *unmet* while its document hasn't been handed in on this visit.
// It stays with the desk that made it, until someone chooses to end it.
import /share/objections { Objection }
import ./case_file { CaseFile }

pub fn of_desk(file: CaseFile, desk: Str) -> List<Objection> {
  if file.last_asked.get(desk) is some(asked) {
    asked.filter(it => not file.new_papers.has(it.document))
  } else {
    []
  }
}

// Those that the desk has yet to repeat, reword or drop. Its form starts with them.
pub fn carried(file: CaseFile, desk: Str) -> List<Objection> {
  of_desk(file, desk).filter(it => not has_answered_without(file, desk, it.document))
}

// What has become of one of a desk's unmet objections. It's none if the desk has dropped it.
pub fn as_it_is_now(file: CaseFile, desk: Str, asked: Objection) -> Objection? {
  if has_answered_without(file, desk, asked.document) and file.answers.get(desk) is some(answer) {
    answer.objections.first_where(it => it.document == asked.document)
  } else {
    asked
  }
}

// A desk's unmet objections that it has put in words which need consent, with those words. They
// count even while it has to answer again, since its form starts from them.
pub fn reworded(file: CaseFile, desk: Str) -> List<(Objection, Objection)> {
  of_desk(file, desk).filter_map(asked => {
    now = try as_it_is_now(file, desk, asked)
    if now != asked and file.needs_consent(now) { (asked, now) } else { none }
  })
}

// An answer that took this document for handed in says nothing about its not having come.
fn has_answered_without(file: CaseFile, desk: Str, document: Str) -> Bool {
  file.answers.get(desk) is some(answer) and not answer.new_papers.has(document)
}
