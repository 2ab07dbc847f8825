import /share/days { in_march, march }
import /share/policy { Office }

pub fn holder(id: Str, office: Office, department_id: Str) -> Holder {
  Holder { id, authority: Authority { office, department_id } }
}

// Almaz is the director. Hana and Yonas manage Export, and Dawit manages Finance.
pub fn exporter(rules: [Rule] = []) -> Company {
  Company {
    rules,
    holders: [
      holder("almaz", :director, "board"),
      holder("dawit", :manager, "finance"),
      holder("hana", :manager, "export"),
      holder("yonas", :manager, "export"),
    ],
  }
}

pub fn send_away(edit company: Company, person_id: Str, first: Int = 1, last: Int = 31) {
  company.absences.push(Absence { person_id, period: in_march(first, last) })
}

pub fn appoint(
  edit company: Company,
  stand_in_id: Str,
  holder_id: Str,
  first: Int = 1,
  last: Int? = none,
) {
  company.appointments.push(Appointment {
    holder_id,
    stand_in_id,
    first: march(first),
    last: last.map(day => march(day)),
  })
}

fn signing_for(company: Company, holder_id: Str, day: Int) -> List<Text> {
  company.signers_on(march(day))
    .filter(signer => signer.holder.id == holder_id)
    .map(signer => signer.person_id)
}

test "an absence includes its first day and its last" {
  var company = exporter()
  send_away(edit company, "almaz", 10, 12)
  expect signing_for(company, "almaz", each(9, 13)) == ["almaz"]
  expect signing_for(company, "almaz", each(10, 12)).is_empty()
}

test "a stand-in signs only during their appointment, and while their colleague is away" {
  var company = exporter()
  appoint(edit company, "hana", "almaz", 10, 12)
  expect signing_for(company, "almaz", 11) == ["almaz"]

  send_away(edit company, "almaz")
  expect signing_for(company, "almaz", each(10, 12)) == ["hana"]
  expect signing_for(company, "almaz", each(9, 13)).is_empty()
}

test "a stand-in who is away can't pass the authority on" {
  var company = exporter()
  appoint(edit company, "hana", "almaz")
  appoint(edit company, "dawit", "hana")
  send_away(edit company, "almaz")
  send_away(edit company, "hana")
  expect signing_for(company, "almaz", 5).is_empty()
  expect signing_for(company, "hana", 5) == ["dawit"]
}
