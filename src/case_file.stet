// An applicant's file, and what follows from the desks' answers. A *visit* lasts from when the file
// is opened or brought back until it's brought back again.
import /share/entries { DeskId, DocumentId, Entry, Service }
import /share/objections { Objection, Slip, Standing }
import /share/stages { Stage }
import ./itinerary { Sources }
import ./readiness
import ./slip_promises

pub type Status = in_office | returned | completed | withdrawn

// An answer with no objections clears the file. It's about the papers that the desk saw, so it
// has the file's `new_papers` and `corrections` as they were then.
pub data Answer {
  objections: List<Objection>,
  new_papers: List<DocumentId>,
  corrections: Int = 0,
  by: Text,
  by_name: Text? = none,
  at: Moment,
}

// The chief officer's decision on a new objection to an unchanged document.
pub data Ruling { objection: Objection, has_consent: Bool }

pub data IssuedSlip { slip: Slip, by: Text, by_name: Text? = none, at: Moment }

pub data CaseFile {
  service: Service,  // as it was when the file was opened
  status: Status = :in_office,
  since: Moment,                      // when it got that status
  old_papers: List<DocumentId> = [],  // handed in before this visit
  new_papers: List<DocumentId> = [],  // handed in or replaced on this visit, sorted

  // How often a clerk has changed `new_papers` on this visit. It has nothing to do with a
  // document's `Correction`, and keeps its name because files and answers are saved under it.
  corrections: Int = 0,

  answers: Map<DeskId, Answer> = Map(),  // on this visit
  rulings: List<Ruling> = [],            // on this visit
  slips: List<IssuedSlip> = [],

  // Each desk's objections on the slip that the applicant took away before this visit.
  last_asked: Map<DeskId, List<Objection>> = Map(),

  // What the applicant is said to have at home. A mark isn't a paper, so only a slip uses these.
  // If the file holds the paper too, what's at home is another, good copy.
  at_home: List<DocumentId> = [],
} where answers.all((_, answer) => answer.corrections <= corrections)

pub fn CaseFile.is_closed(self) -> Bool { @status is :completed | :withdrawn }

pub fn CaseFile.holds(self, document: Str) -> Bool {
  @old_papers.has(document) or @new_papers.has(document)
}

// An answer stops counting if a clerk corrects the papers after it's given, even if they're then
// put back. The papers are compared too, for answers that were saved before corrections were
// counted.
pub fn CaseFile.has_answered(self, desk: Str) -> Bool {
  @answers.get(desk) is some(answer)
    and answer.corrections == @corrections
    and answer.new_papers == @new_papers
}

pub fn CaseFile.waiting_desks(self) -> List<DeskId> {
  @service.desks.filter(desk => not @has_answered(desk))
}

pub fn CaseFile.objections_of(self, desk: Str) -> List<Objection> {
  if @has_answered(desk) and @answers.get(desk) is some(answer) { answer.objections } else { [] }
}

pub fn CaseFile.objections(self) -> List<Objection> {
  claim every desk in @service.desks {
    if @has_answered(desk) and @answers.get(desk) is some(answer) {
      every objection in answer.objections { result.has(objection) }
    }
  }

  claim every objection in result {
    any desk in @service.desks {
      @answers.get(desk) is some(answer) and answer.objections.has(objection)
    }
  }

  @service.desks.flat_map(desk => @objections_of(desk))
}

// Whether the applicant has been sent away once already, with this document just as it is now.
pub fn CaseFile.is_unchanged(self, document: Str) -> Bool {
  not @slips.is_empty() and not @new_papers.has(document)
}

pub fn CaseFile.needs_consent(self, objection: Objection) -> Bool {
  is_repeated = @slips.last() is some(last) and last.slip.objections.has(objection)
  @is_unchanged(objection.document) and not is_repeated
}

pub fn CaseFile.standing(self, objection: Objection) -> Standing {
  if not @needs_consent(objection) { return :stands }

  ruling = @rulings.first_where(it => it.objection == objection) else return :awaits_consent
  if ruling.has_consent { :has_consent } else { :refused }
}

pub fn CaseFile.awaiting_consent(self) -> List<Objection> {
  @objections().filter(objection => @standing(objection) is :awaits_consent)
}

fn CaseFile.upheld(self) -> List<Objection> {
  @objections().filter(objection => @standing(objection) is :stands | :has_consent)
}

pub fn CaseFile.stage(self) -> Stage {
  // Nothing but a desk or a decision holds a file up.
  claim (result is :ready_to_return | :ready_to_complete)
    == (@status is :in_office
      and (every desk in @service.desks { @has_answered(desk) })
      and every objection in @objections() { @standing(objection) != :awaits_consent })
  claim if result is :ready_to_complete {
    every objection in @objections() { @standing(objection) == :refused }
  }

  claim (result is :ready_to_return) == readiness.is_ready_to_return(self)
  claim (result is :ready_to_complete) == readiness.is_ready_to_complete(self)

  match @status {
    :returned => :with_applicant
    :completed => :completed
    :withdrawn => :withdrawn
    :in_office if not @awaiting_consent().is_empty() => :awaiting_consent
    :in_office if not @waiting_desks().is_empty() => :with_desks
    :in_office if @upheld().is_empty() => :ready_to_complete
    :in_office => :ready_to_return
  }
}

// The papers in the file that every desk with an objection to them would accept corrected.
pub fn CaseFile.correctable(self, objections: [Objection]) -> List<DocumentId> {
  claim every id: DocumentId {
    result.has(id)
      == (@holds(id)
        and (any objection in objections { objection.document == id })
        and every objection in objections {
          if objection.document == id { objection.fault is :faulty and not objection.needs_new }
        })
  }

  objections.map(it => it.document).filter(id => {
    @holds(id)
      and not objections.any(it => it.document == id and (it.fault is :missing or it.needs_new))
  })
}

// The slip that the answers so far add up to.
pub fn CaseFile.draft_slip(self, sources: Sources) -> Slip {
  claim result.objections == @upheld()
  claim slip_promises.comes_from_the_desks(self, result)
  claim slip_promises.has_sound_papers_in_hand(self, result)
  claim slip_promises.fetches_nothing_needless(self, result)
  claim slip_promises.counts_on_what_is_at_home(self, result)
  claim slip_promises.brings_only_what_is_asked(sources.documents, self, result)
  claim slip_promises.has_a_proper_journey(sources, self, result)

  // This one is only here for the proof that a ready file can be returned, in progress.stet.
  claim if readiness.is_ready_to_return(self) { not result.objections.is_empty() }

  objections = @upheld()
  objected = objections.map(objection => objection.document)
  wanted = objected.filter(id => not @at_home.has(id))
  in_hand = (@old_papers + @new_papers).filter(id => not objected.has(id))
  at_home = @at_home.filter(id => not in_hand.has(id))

  // This is a hint to the prover, and saves it a minute.
  prove every id: DocumentId {
    objected.has(id) == any objection in objections { objection.document == id }
  }

  Slip {
    objections,
    in_hand,
    steps: itinerary.plan(
      sources,
      wanted,
      in_hand + at_home,
      correctable: @correctable(objections),
    ),
    at_home,
    from_home: at_home
      .filter(id => objected.has(id))
      .map(id => Entry { id, details: itinerary.copy_of(sources.documents, id) }),
  }
}
