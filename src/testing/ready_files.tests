// Files that several scenes start from, in the office that `staffed_office` sets up.
import server/scenarios { wait }
import /share/objections { Objection }
import ./office { Team, staffed_office }
import ./values { faulty, missing, needs_new }
import ./visits { answer, complete, open_file, returning, take_in }

// The papers that a duplicate takes.
pub const all_four = "letter police_report photos voucher"

// Opens a file to which Records and Accounts make these objections. Any other desk clears it.
pub fn answered_file(
  team: Team,
  service: Str,
  papers: Str,
  records: [Objection],
  accounts: [Objection] = [],
) -> Int {
  number = open_file(team.clerk, "Sita", service, papers)
  answer(team.rita, number, "records", records)
  if service != "duplicate" { answer(team.vinod, number, "verification") }
  if service != "new_citizenship" { answer(team.anu, number, "accounts", accounts) }
  number
}

// Sita wants a duplicate. Both desks miss her police report, and each has one other objection.
pub fn objected_file(team: Team) -> Int {
  number = open_file(team.clerk, "Sita Budha", "duplicate", "birth letter")
  answer(team.rita, number, "records", [missing("police_report"), needs_new("letter", "No seal")])
  answer(team.anu, number, "accounts", [missing("voucher"), missing("police_report")])
  number
}

// Its draft has the birth report, the photos, the birth certificate, the recommendation, the school
// certificate and the correction.
pub fn misspelt_citizenship(team: Team) -> Int {
  answered_file(team, "passport", "citizenship national_id voucher", [
    faulty("citizenship", "Name misspelt"),
  ])
}

// 1. Sita came back last of all. Records has a late objection, and Accounts hasn't answered.
// 2. Hari is with all three desks.
// 3. Pema is ready to return, and hers is the only open file that doesn't go to Accounts.
// 4. Dil has been returned.
// 5. Maya's file is completed.
pub fn busy_office() -> Team {
  team = staffed_office()
  team.clerk.send(returning(team.clerk, objected_file(team)))
  _ = open_file(team.clerk, "Hari Prasad Neupane", "passport", "citizenship voucher")
  for name in ["Pema Lama", "Dil Bahadur Rokaya", "Maya Shahi"] {
    number = open_file(team.clerk, name, "new_citizenship", "schooling")
    answer(team.vinod, number, "verification")
    answer(
      team.rita,
      number,
      "records",
      if number < 5 { [missing("letter"), missing("kinship")] } else { [] },
    )
  }

  team.clerk.send(returning(team.clerk, 4))
  complete(team.clerk, 5)
  wait(1m)
  take_in(team.clerk, 1, "letter police_report")
  answer(team.rita, 1, "records", [faulty("birth")])
  team
}
