// Where a file stands, which says who has to act next.
pub table Stage     | label: Str           | tone: Literal {
  with_desks        | "With the desks"     | "hue-1"
  awaiting_consent  | "Awaiting consent"   | "warning"
  ready_to_return   | "Ready to return"    | "danger"
  ready_to_complete | "Ready to complete"  | "success"
  with_applicant    | "With the applicant" | "hue-4"
  completed         | "Completed"          | ""
  withdrawn         | "Withdrawn"          | ""
}
