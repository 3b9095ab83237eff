// Who a team can be waiting on besides each other. `phrase` is for the middle of a sentence.
pub table Outsider | label: Str     | phrase: Str {
  court            | "Court"        | "the court"
  client           | "Client"       | "the client"
  other_side       | "Other side"   | "the other side"
  agency           | "Agency"       | "an agency"
  other            | "Someone else" | "someone outside the team"
}
