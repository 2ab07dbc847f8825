// Who is away, as their colleagues see it.
import time { Date }
import server/backend { User }
import /share/days { Period }
import ./access
import ./directory
import ./planning/company { Company }
import ./state { State }

// `stand_ins` are the people who can really sign for them on the day.
pub data Absentee {
  key absence_id: Text,
  name: Text,
  title: Text,
  has_authority: Bool,
  period: Period,
  note: Text,
  stand_ins: List<Text>,
}

pub fn on_day(db: State, user: User, company: Company, day: Date) -> List<Absentee> {
  signers = company.signers_on(day)
  var absentees = List<Absentee>()
  for row in db.absences.all() {
    (id, period) = (row.value().person_id, row.value().period)
    if not (period.has(day) and db.works_here(id)) { continue }
    absentees.push(Absentee {
      absence_id: row.key(),
      name: db.name_of(id),
      title: directory.title_of(db, id),
      has_authority: db.authorities.has(id),
      period,
      note: access.note_on(db, user, row.key()),
      stand_ins: signers.filter(it => it.holder.id == id).map(it => db.name_of(it.person_id)),
    })
  }

  absentees.sorted_by(absentee => absentee.name[..])
}
