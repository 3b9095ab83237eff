// What the server saves. Rows are held in memory, and each change is synced to a log on disk before
// the reply is sent. rules.stet has the rules that every change has to follow.
part rules

import time
import server/members
import server/private_rows { Private }
import server/saved_state { Tx }
import server/store
import ../share/seats { Seat }
import ./facts
import ./model/answer { Answer }
import ./model/case { Case }
import ./model/deadline { Change, Deadline }
import ./model/follow_up { FollowUp }
import ./model/name { look_of }
import ./roles { Role }

pub type UserName = Text
  where not it.is_blank() and it.char_count() <= 100, "Enter a name of up to 100 characters."

// A case's id and then the row's own, so each case's rows are together, with the oldest first.
pub type RowKey = (Text, Text)

// One is revoked when its sender leaves or its holder is disabled. It also ends by expiring, so ask
// `invitations.has_ended`. Earlier releases recorded no `sent_at`, and the earliest no sender,
// which is then "".
pub data Invitation { sender_id: Text, is_revoked: Bool = false, sent_at: Moment? = none }

Invitation is store.Row { is_revoked as "has_ended" }

// The owner of each private row is the id of its case. access.stet says who may look inside.
pub type State {
  // By user id. Others are shown these, and not email addresses.
  pub names: store.Table<Text, UserName, store.InMemory, NameIndexes> = store.Table(),
  pub cases: store.Table<Text, Private<Case>, store.InMemory, CaseIndexes> = store.Table(),
  pub answers: store.Table<RowKey, Private<Answer>, store.InMemory, AnswerIndexes> = store.Table(),
  pub deadlines: store.Table<RowKey, Private<Deadline>> = store.Table(),
  pub deadline_changes: store.Table<RowKey, Private<Change>, store.InMemory, ChangeIndexes> =
    store.Table(),
  pub follow_ups: store.Table<RowKey, Private<FollowUp>> = store.Table(),

  // The keys of answers that mustn't count again. An answer has also ended while it doesn't fit its
  // case or its author is disabled, so it's listed here just before that changes.
  pub ended_answers: store.Table<RowKey, ()> = store.Table(),

  // The ids of the accounts that are disabled. A query can't read the accounts along with these
  // tables, and a rule can't see them change, so endings.stet keeps this copy.
  pub disabled: store.Table<Text, ()> = store.Table(),

  // The latest invitation of each person who hasn't accepted, by their id. Only invitations.stet
  // writes this.
  pub invitations: store.Table<Text, Invitation> = store.Table(),
}

pub State is store.Tables

// The keys aren't unique, or a store that already has two people with one name wouldn't open.
pub data NameIndexes { look: store.Index<Text> }

pub NameIndexes is store.Indexes<Text, UserName> {
  fn add_keys(edit self, _id: Text, name: UserName) { @look.add(look_of(name)) }
}

pub fn State.count_named(self, name: Str) -> Int { @names.count_by(it => it.look, look_of(name)) }

pub data CaseIndexes { member: store.Index<Text> }

pub CaseIndexes is store.Indexes<Text, Private<Case>> {
  fn add_keys(edit self, _id: Text, stored: Private<Case>) {
    claim every id: Text {
      @member.has(id) == ((old @member).has(id) or stored.read_for_index(@member).team.has(id))
    }

    team = copy stored.read_for_index(@member).team
    for seat in Seat.all { @member.add(team.at(seat)) }
  }
}

// The cases that this person is on, oldest first.
pub fn State.case_ids_of(self, person_id: Text) -> List<Text> {
  claim every id: Text {
    if facts.is_on_case(self, person_id, id) { result.has(id) }
  }

  claim every id in result {
    if facts.saved_case(self, id) is some(it) { it.team.has(person_id) }
  }

  claim every j in 0..result.size {
    every i in 0..j { result[i] < result[j] }
  }

  @cases.all_with_key(it => it.member, person_id).keys()
}

pub data AnswerIndexes {
  case_and_author: store.Index<(Text, Text)>,
  case_author_and_day: store.Index<(Text, Text, time.Date)>,
}

pub AnswerIndexes is store.Indexes<RowKey, Private<Answer>> {
  fn add_keys(edit self, key: RowKey, stored: Private<Answer>) {
    given = copy stored.read_for_index(@case_and_author)
    @case_and_author.add((key.0, given.author_id))
    @case_author_and_day.add((key.0, given.author_id, time.date(given.given_at)))
  }
}

pub data ChangeIndexes { case_author_and_day: store.Index<(Text, Text, time.Date)> }

pub ChangeIndexes is store.Indexes<RowKey, Private<Change>> {
  fn add_keys(edit self, key: RowKey, stored: Private<Change>) {
    made = copy stored.read_for_index(@case_author_and_day)
    @case_author_and_day.add((key.0, made.author_id, time.date(made.made_at)))
  }
}

// Answers, deadlines and changes to those are the only rows that anyone but a director can add.
// These limits are far above what a clinic needs, and keep one account from filling the server.
pub const max_daily_answers = 50
pub const max_deadlines = 1000
pub const max_daily_changes = 200

// How many answers this person has given on this case today, in UTC.
pub fn State.count_answers_today(self, case_id: Text, author_id: Text, now: Moment) -> Int {
  @answers.count_by(it => it.case_author_and_day, (case_id, author_id, time.date(now)))
}

// The same, for their changes to its deadlines.
pub fn State.count_changes_today(self, case_id: Text, author_id: Text, now: Moment) -> Int {
  @deadline_changes.count_by(it => it.case_author_and_day, (case_id, author_id, time.date(now)))
}

pub const database = saved_state.Database<State>.new()

// Users sign in with an email address that they've shown is theirs. Their session is in a cookie.
pub const store_options: saved_state.Options = saved_state.Options {
  members: members.Options {
    token_transport: :cookie,
    names: :confirmed_emails,
    // This lets a director who leaves be removed by another.
    top_role: Role.director.rank(),
  },
}
