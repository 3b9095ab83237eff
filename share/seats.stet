// The three places on a case's team.
pub table Seat   | label: Str {
  first_student  | "Student"
  second_student | "Student"
  supervisor     | "Supervising lawyer"
}
