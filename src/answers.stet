// Saying whose move it is. There's no parameter for who is answering, since that's always the
// caller.
import calls
import unicode
import server/backend { Tx, User }
import server/private_rows { Private }
import ./access
import ./model/answer { Answer, Move, Note }
import ./state { State }
import ./summary { ShownAnswer, show_answer }

export mutation give(
  user: User,
  edit db: State,
  edit tx: Tx,
  case_id: Text,
  move: Move,
  note: Note,
) {
  team = access.file_to_answer(db, user, case_id).case.team
  if move is :teammate(id) and not team.are_teammates(user.id, id) {
    fail calls.invalid("That person isn't one of your teammates on this case. Choose again.")
  }

  if move == :outsider(:other) and unicode.trim(note).is_empty() {
    fail calls.invalid("Say who you're waiting on.", field: "note")
  }

  given = Answer { author_id: user.id, move, note, given_at: tx.now }
  db.answers.insert((case_id, tx.new_id()), Private(case_id, given))
}

pub data History { answers: List<ShownAnswer>, has_more: Bool }

export query history(user: User, db: State, case_id: Text, count: Size) -> History {
  var newest = access.file(db, user, case_id).newest_answers(db, count + 1)
  has_more = newest.size > count
  newest.truncate(count)
  History { answers: newest.map(given => show_answer(db, given)), has_more }
}
