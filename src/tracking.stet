// What an applicant can learn with the code on their receipt, before they set out.
import server/backend { User }
import /share/entries { Service }
import /share/objections { Slip }
import ./access
import ./state { State }

// A slip that's still being worked out isn't shown, since it would send the applicant off with half
// a list.
pub type News =
  | being_checked(answered: Int, desks: Int)
  | being_decided
  | returned(Slip)
  | completed
  | withdrawn

pub data Progress { number: Int, service: Service, since: Moment, news: News }

export query find(_user: User?, db: State, code: Text) -> Progress by anyone {
  claim if succeeds {
    db.files.row(result.number) is some(saved)
      and if result.news is :returned(slip) {
        saved.status == :returned and saved.slips.last()?.slip == slip
      } else {
        saved.status != :returned
      }
  }

  (number, file) = access.file_with_code(db, code)
  (desks, waiting) = (file.service.desks.size, file.waiting_desks().size)
  news: News = match file.status {
    :in_office if waiting > 0 => :being_checked(desks - waiting, desks)
    :in_office => :being_decided
    :returned => :returned(file.slips.last()?.slip else panic("a file is returned with a slip"))
    :completed => :completed
    :withdrawn => :withdrawn
  }

  Progress { number, service: file.service, since: file.since, news }
}
