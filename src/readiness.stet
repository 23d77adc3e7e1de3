// When a file is ready to move on, stated apart from CaseFile's methods. Only claims use this.
import /share/objections { Objection }
import ./case_file { CaseFile }
import ./file_rules { is_about_papers_of, is_late }

// Every desk has answered, no objection awaits a decision, and at least one stands.
pub spec fn is_ready_to_return(file: CaseFile) -> Bool {
  file.status == :in_office
    and (every desk in file.service.desks {
      file.answers.get(desk) is some(answer)
        and is_about_papers_of(answer, file)
        and every objection in answer.objections {
          not is_late(file, objection)
            or any ruling in file.rulings { ruling.objection == objection }
        }
    })
    and any desk in file.service.desks {
      file.answers.get(desk) is some(answer)
        and any objection in answer.objections { not is_refused(file, objection) }
    }
}

// Every desk has answered, and any objection has been refused.
pub spec fn is_ready_to_complete(file: CaseFile) -> Bool {
  file.status == :in_office and every desk in file.service.desks {
    file.answers.get(desk) is some(answer)
      and is_about_papers_of(answer, file)
      and every objection in answer.objections { is_refused(file, objection) }
  }
}

spec fn is_refused(file: CaseFile, objection: Objection) -> Bool {
  is_late(file, objection)
    and file.rulings.first_where(it => it.objection == objection)?.has_consent == false
}
