// What the staff do to a file, as the calls that their pages would send. Papers are given as ids,
// with spaces between them.
import calls { Edit, ExportCall, Seen }
import server/scenarios { TestClient }
import /share/applicant { Applicant }
import /share/objections { Objection, Slip }
import ../answers
import ../consent { Question }
import ../counter { Returning }
import ../files { FileView, ObjectionView }
import ../printouts
import ./values { ids }

// "new_citizenship" goes to Vinod and Rita, "duplicate" to Rita and Anu, and "passport" to all
// three.
pub fn open_file(clerk: TestClient, name: Str, service: Str, papers: Str) -> Int {
  applicant = Applicant { name, address: "Sinja 3, Jumla", phone: "9841000111" }
  clerk.send(Server.counter.open(applicant, service, ids(papers)))
}

pub fn viewed(client: TestClient, number: Int) -> FileView { client.send(Server.files.get(number)) }

pub fn code_of(clerk: TestClient, number: Int) -> Text {
  clerk.send(Server.printouts.receipt(number)).heading.code
}

// The call that an officer's page would make if they opened the form now.
pub fn answering(
  officer: TestClient,
  number: Int,
  desk: Str,
  objections: [Objection],
) -> ExportCall<()> {
  Server.answers.give(Seen.of(officer.send(Server.answers.sheet(number, desk)).basis), objections)
}

pub fn answer(officer: TestClient, number: Int, desk: Str, objections: [Objection] = []) {
  officer.send(answering(officer, number, desk, objections))
}

pub fn question_about(file: FileView, raised: ObjectionView) -> Seen<Question> {
  Seen.of(Question {
    visit: file.visit,
    objection: raised.objection,
    standing: raised.standing,
    rewordings: file.rewordings.filter(it => it.now == raised.objection),
  })
}

pub fn first_question(chief: TestClient, number: Int) -> Seen<Question> {
  file = viewed(chief, number)
  question_about(file, file.desks.flat_map(desk => desk.objections)[0])
}

pub fn mark(clerk: TestClient, number: Int, document: Str, is_at_home: Bool = true) {
  clerk.send(Server.counter.set_at_home(number, document, is_at_home))
}

pub fn marks_on(clerk: TestClient, number: Int) -> List<Text> {
  viewed(clerk, number).at_home.map(paper => paper.id).sorted()
}

pub fn correct_applicant(clerk: TestClient, number: Int, applicant: Applicant) {
  change = Edit.of(viewed(clerk, number).applicant, applicant)
  _ = clerk.send(Server.counter.correct_applicant(number, change))
}

pub fn correct_papers(clerk: TestClient, number: Int, papers: Str) {
  clerk.send(Server.counter.correct_papers(Seen.of(viewed(clerk, number).visit), ids(papers)))
}

// The call that a clerk's page would make if they looked at the file now.
pub fn returning(clerk: TestClient, number: Int) -> ExportCall<()> {
  file = viewed(clerk, number)
  slip = file.slip else Slip { objections: [], in_hand: [], steps: [] }
  Server.counter.send_back(Seen.of(Returning { visit: file.visit, slip }))
}

pub fn take_in(clerk: TestClient, number: Int, papers: Str) {
  clerk.send(Server.counter.take_in(Seen.of(viewed(clerk, number).visit), ids(papers)))
}

pub fn complete(clerk: TestClient, number: Int) {
  clerk.send(Server.counter.complete(Seen.of(viewed(clerk, number).visit)))
}
