// The chief officer's decision on a new objection to an unchanged document.
import calls { Seen }
import json { Json }
import server/backend { Tx, User }
import /share/objections { Objection, Standing }
import ./access
import ./answers
import ./case_file { Ruling }
import ./files { Rewording, Visit }
import ./history
import ./procedure
import ./state { State }

// What the chief officer is looking at when they decide.
pub data Question {
  visit: Visit,
  objection: Objection,
  standing: Standing,
  rewordings: List<Rewording>,
}

pub Question is Json { visit as "round" }  // as `Visit` explains

export mutation decide(
  user: User,
  edit db: State,
  edit tx: Tx,
  seen: Seen<Question>,
  has_consent: Bool,
) {
  // What's saved is the decision that was made, and it changes none about another objection.
  claim if succeeds {
    (old db).files.row(seen.value.visit.number) is some(was)
      and db.files.row(seen.value.visit.number) is some(now)
      and every ruling: Ruling {
        now.rulings.has(ruling)
          == if ruling.objection == seen.value.objection {
            ruling.has_consent == has_consent
          } else {
            was.rulings.has(ruling)
          }
      }
  }

  (number, objection) = (seen.value.visit.number, seen.value.objection)
  var file = access.file_to(db, user, :give_consent, number)
  procedure.check_in_office(file)
  rewordings = files.rewordings(db, file).filter(it => it.now == objection)
  seen.check_unchanged(Question {
    visit: Visit(number, file),
    objection,
    standing: file.standing(objection),
    rewordings,
  })

  procedure.decide(edit file, objection, has_consent)
  summary = if has_consent { "Consented to a new objection" } else { "Refused a new objection" }
  var details: List<Text> = [answers.describe(db, objection)]
  if not has_consent {
    for ended in rewordings {
      words = answers.describe(db, ended.was)
      details.push("This ends the objection that {ended.desk_name} had on the last slip. {words}")
    }
  }

  history.save(edit db, tx, number, file, summary, details)
}
