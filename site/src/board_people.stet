// The board's lists of people for the director to follow up with.
import avatar { Avatar }
import /share/seats { Seat }
import /share/waiting { Stances }
import ../../src/summary { Member, Summary }

pub data CaseName { key id: Text, title: Text }
pub data PersonCases { key id: Text, name: Text, is_disabled: Bool, cases: List<CaseName> = [] }

// Everyone who fits on any of these cases, starting with whoever fits on the most.
pub fn people_who(cases: [Summary], fits: fn(Stances, Seat) -> Bool) -> List<PersonCases> {
  var people = Map<Text, PersonCases>()
  for case in cases {
    for member in case.members.filter(it => fits(case.stances, it.seat)) {
      Member { id, name, is_disabled, .. } = member
      edit person = people.get_or_insert(id, PersonCases { id, name, is_disabled })
      person.cases.push(CaseName { id: case.id, title: case.details.title })
    }
  }

  people.values().sorted_by(person => (-person.cases.size, person.name[..]))
}

pub view PeopleList(title: Str, people: [PersonCases], if_empty: Str, ...section) {
  <section class="card stack" ...>
    <h2>{title}</h2>
    if people.is_empty() {
      <p class="muted">{if_empty}</p>
    } else {
      <ul class="list people">
        for person in people { <PersonEntry person={person}/> }
      </ul>
    }
  </section>
}

view PersonEntry(person: PersonCases) {
  <li>
    <Avatar name={person.name}/>
    <div>
      <p>
        <strong>{person.name}</strong>
        if person.is_disabled { " " <span class="badge warning">"Disabled"</span> }
      </p>
      for case in person.cases {
        <small><a class="case-link" href="/cases/{case.id}">{case.title}</a></small>
      }
    </div>
  </li>
}
