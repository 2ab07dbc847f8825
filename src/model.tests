// Makes generated changes on the real server and in a plain model of the company, and compares what
// the planner, the calendar, the contracts, the stand-ins and the previews show with what the slow
// models in planning/ say.
import calls { Edit, ExportCall, Seen }
import random { Rng }
import test_tabs
import time { Date }
import server/scenarios { TestClient, kill, start }
import /share/days { Period, in_march, march }
import /share/money { Amount, Cents }
import /share/policy { Authority, Office, Place, Rule }
import ./absences { Details }
import ./aftermath { Fate }
import ./calendar
import ./contracts { SavedContract }
import ./departments
import ./helpers/screens { column_texts, left_over_for }
import ./helpers/staff { as_secretary, id_of, invited, set_authority, signed_in }
import ./main { play }
import ./offers
import ./people
import ./planner { ShownGroup, Signature }
import ./planning/company { Absence, Appointment, Company, Holder }
import ./planning/cover { model_offers }
import ./planning/coverage { amounts_in, day_by_day, model_gaps, model_losses, sample_amounts }
import ./planning/deadlines { Terms, model_standing, random_terms }
import ./planning/groups { Group, model_choices, model_groups, random_rule }
import ./signing_rules { SavedRule }
import ./stand_ins

data Colleague {
  name: Text,
  client: TestClient,
  authority: Authority? = none,
  has_left: Bool = false,
}

// Each map is by the id that the server gave.
data Model {
  secretary: TestClient,
  people: Map<Text, Colleague> = Map(),
  departments: Map<Text, Text> = Map(),
  rules: Map<Text, Rule> = Map(),
  appointments: Map<Text, Appointment> = Map(),
  absences: Map<Text, Absence> = Map(),
  contracts: Map<Text, Terms> = Map(),
  owner_ids: Map<Text, Text> = Map(),  // for the contracts that aren't the secretary's
}

test "the planner, the calendar and the preview agree with a plain model" (seed: u64)
    with scenarios, test_tabs {
  set_time_limit(5m)
  play(() => {
    var rng = random.new(seed), model = Model { secretary: as_secretary() }
    for name in ["Export", "Finance", "Board"] {
      model.departments[model.secretary.send(Server.departments.add(name))] = name
    }

    for name in ["Yonas", "Almaz", "Hana", "Biruk", "Dawit"] {
      (client, id) = invited(name)
      model.people[id] = Colleague { name, client }
      model.change_authority(edit rng, id)
    }

    for round in 0..3 {
      for _ in 0..15 { model.change_something(edit rng) }
      for _ in 0..5 { model.change_contract(edit rng) }
      if round == 2 {
        kill()
        start([])
      }

      model.compare_calendar()
      model.compare_preview(edit rng)
      model.compare_contracts()
      for _ in 0..4 {
        model.compare_plan(one_of(edit rng, sample_amounts), march(1 + rng.below(12)), rng.below(6))
      }

      for id in model.contracts.keys() { model.try_offers(edit rng, id) }
      model.remove_a_saved_contract(edit rng)
      model.compare_stand_ins()
    }
  })
}

// ## Changes

fn Model.change_something(edit self, edit rng: Rng) {
  id = one_of(edit rng, @people.keys())
  match rng.below(20) {
    0 | 1 => @change_authority(edit rng, id)
    2 => @leave_or_return(id)
    3..=5 => @add_rule(edit rng)
    6 => @change_rule(edit rng)
    7..=11 => @appoint(edit rng, id)
    12 => @end_appointment(edit rng)
    13..=17 => @add_absence(edit rng, id)
    else => @change_absence(edit rng)
  }
}

fn Model.change_authority(edit self, edit rng: Rng, id: Str) {
  department_id = one_of(edit rng, @departments.keys())
  authority = Office.all.get(rng.below(9) / 4).map(office => Authority { office, department_id })
  if @people[id].has_left {
    expect set_authority(@secretary, id, authority) fails e and e.kind is :invalid
    return
  }

  set_authority(@secretary, id, authority)
  @people[id].authority = authority
  if authority is none { @appointments.retain((_, it) => it.holder_id != id) }
}

fn Model.leave_or_return(edit self, id: Str) {
  edit person = @people[id]
  person.has_left = not person.has_left
  @secretary.send(Server.people.set_disabled(id, person.has_left))
  if person.has_left {
    person.authority = none
    @appointments.retain((_, it) => it.holder_id != id and it.stand_in_id != id)
  } else {
    person.client = signed_in(person.name)
  }
}

fn Model.some_rule(self, edit rng: Rng) -> Rule {
  (rule, ids) = (random_rule(edit rng), @departments.keys())
  places = rule.places.map(place => Place {
    ..place,
    department_id: place.department_id.map(digit => copy ids[digit[0] - '0']),
  })

  Rule { ..rule, places }
}

fn Model.add_rule(edit self, edit rng: Rng) {
  rule = @some_rule(edit rng)
  @secretary.send(Server.signing_rules.add(rule))
  ids = @secretary.send(Server.signing_rules.list()).rules.map(it => it.saved.id)
  @rules[new_id(ids, @rules.keys())] = rule
}

fn Model.change_rule(edit self, edit rng: Rng) {
  if @rules.size == 0 { return }
  id = one_of(edit rng, @rules.keys())
  if rng.below(2) == 0 {
    @secretary.send(Server.signing_rules.remove(Seen.of(SavedRule { id, rule: @rules[id] })))
    _ = @rules.swap_remove(id)
  } else {
    rule = @some_rule(edit rng)
    _ = @secretary.send(Server.signing_rules.update(id, Edit.of(@rules[id], rule)))
    if rule.band != @rules[id].band or @label(rule) != @label(@rules[id]) { @rules[id] = rule }
  }
}

fn Model.appoint(edit self, edit rng: Rng, holder_id: Text) {
  (stand_in_id, term) = (one_of(edit rng, @people.keys()), some_days(edit rng))
  last: Date? = if rng.below(2) == 0 { none } else { term.last }
  is_repeat = @appointments.any((_, it) => {
    (it.holder_id, it.stand_in_id) == (holder_id, stand_in_id)
      and share_a_day(it.first, it.last else march(31), term.first, last else march(31))
  })

  is_allowed = @people[holder_id].authority is not none
    and not (@people[stand_in_id].has_left or stand_in_id == holder_id or is_repeat)
  expect_answer(
    @secretary,
    Server.stand_ins.appoint(stand_in_id, holder_id, term.first, last),
    is_allowed,
  )
  if is_allowed {
    id = new_id(@secretary.send(Server.stand_ins.list()).map(it => it.id), @appointments.keys())
    @appointments[id] = Appointment { holder_id, stand_in_id, first: term.first, last }
  }
}

fn Model.end_appointment(edit self, edit rng: Rng) {
  if @appointments.size == 0 { return }
  id = one_of(edit rng, @appointments.keys())
  @secretary.send(Server.stand_ins.remove(id))
  _ = @appointments.swap_remove(id)
}

fn Model.add_absence(edit self, edit rng: Rng, person_id: Text) {
  if @people[person_id].has_left { return }
  (client, absence) =
    (copy @people[person_id].client, Absence { person_id, period: some_days(edit rng) })
  is_allowed = @is_free("", absence)
  expect_answer(
    client,
    Server.absences.add(Details { period: absence.period, note: "" }),
    is_allowed,
  )
  if is_allowed {
    @absences[new_id(client.send(Server.absences.mine()).map(it => it.id), @absences.keys())] =
      absence
  }
}

fn Model.change_absence(edit self, edit rng: Rng) {
  if @absences.size == 0 { return }
  id = one_of(edit rng, @absences.keys())
  moved = Absence { ..@absences[id], period: some_days(edit rng) }
  Colleague { client, has_left, .. } = copy @people[moved.person_id]
  if has_left { return }

  details = Details { period: @absences[id].period, note: "" }
  if rng.below(3) == 0 {
    client.send(Server.absences.remove(Seen.of(absences.OwnAbsence { id, details })))
    _ = @absences.swap_remove(id)
  } else {
    (change, is_allowed) =
      (Edit.of(details, Details { period: moved.period, note: "" }), @is_free(id, moved))
    expect_answer(client, Server.absences.update(id, change), is_allowed)
    if is_allowed { @absences[id] = moved }
  }
}

fn Model.change_contract(edit self, edit rng: Rng) {
  terms = random_terms(edit rng)
  if @contracts.size == 0 or rng.below(3) > 0 {
    @add_contract(edit rng, terms)
    return
  }

  id = one_of(edit rng, @contracts.keys())
  details = details_with(@contracts[id])
  if rng.below(3) == 0 {
    @remove_contract(edit rng, id)
  } else {
    _ = @secretary.send(Server.contracts.update(id, Edit.of(details, details_with(terms))))
    @contracts[id] = terms
  }
}

fn Model.add_contract(edit self, edit rng: Rng, terms: Terms) {
  owner_id = one_of(edit rng, @people.keys())
  owner = @client_of(owner_id)
  (owner else @secretary).send(Server.contracts.add(details_with(terms)))
  id = new_id(@secretary.send(Server.contracts.list()).map(it => it.saved.id), @contracts.keys())
  @contracts[id] = terms
  if owner is not none { @owner_ids[id] = owner_id }
}

fn Model.client_of(self, id: Str) -> TestClient? {
  if @people[id].has_left { none } else { @people[id].client }
}

// Removes a contract that has an appointment, which a twin that's added first may need too.
fn Model.remove_a_saved_contract(edit self, edit rng: Rng) {
  ids = @appointments.values().filter_map(it => it.contract_id).filter(id => @contracts.has(id))
  if ids.is_empty() { return }
  id = one_of(edit rng, ids)
  if rng.below(3) == 0 { @add_contract(edit rng, copy @contracts[id]) }
  @remove_contract(edit rng, id)
}

// It's always 1 March here, so no appointment's day has passed.
fn Model.remove_contract(edit self, edit rng: Rng, id: Text) {
  owner = if rng.below(2) == 0 and @owner_ids.get(id) is some(it) { @client_of(it) } else { none }
  saved = SavedContract { id, details: details_with(@contracts[id]) }
  aftermath = (owner else @secretary).send(Server.contracts.remove(Seen.of(saved)))
  _ = @contracts.swap_remove(id)

  usual = @company()
  without = Company { ..usual, appointments: usual.appointments.filter(it => it.contract_id != id) }
  count = usual.appointments.size - without.appointments.size
  needing = @stranded_in(without)
  fate: Fate = if not needing.is_empty() {
    :needed_by(needing.map(_ => "Lot"))
  } else if owner is none {
    :removed
  } else {
    :left_for_secretary
  }

  expect aftermath.map(it => (it.appointments.size, it.fate))
    == if count == 0 { none } else { (count, fate) }
  if fate is :removed { @appointments.retain((_, it) => it.contract_id != id) }
}

// The contracts that aren't stranded now, and would be in the `changed` company.
fn Model.stranded_in(self, changed: Company) -> List<Terms> {
  @contracts.values().filter(terms => {
    model_standing(@company(), terms, march(1)) is not :stranded(_, _)
      and model_standing(changed, terms, march(1)) is :stranded(_, _)
  })
}

fn details_with(terms: Terms) -> contracts.Details {
  contracts.Details { title: "Lot", amount: Amount { cents: terms.cents }, period: terms.period }
}

// Compares a contract's offers, and then chooses one of them, or else any two people on any day.
fn Model.try_offers(edit self, edit rng: Rng, id: Text) {
  (company, terms) = (@company(), copy @contracts[id])
  here = @people.keys().filter(it => not @people[it].has_left) + [id_of(@secretary, "secretary")]
  is_stranded = model_standing(company, terms, march(1)) is :stranded(_, _)
  expected = if is_stranded { model_offers(company, here, terms, march(1)) } else { [] }
  advice = @secretary.send(Server.offers.list(id))
  expect advice.is_stranded == is_stranded
  expect advice.offers.map(it => (it.stand_in.id, it.holder.id, it.day)).sorted()
    == expected.map(it => (it.stand_in_id, it.holder_id, it.first)).sorted()

  var (stand_in_id, holder_id) = (one_of(edit rng, @people.keys()), one_of(edit rng, here))
  if expected.get(rng.below(4)) is some(offer) and @people.has(offer.stand_in_id) {
    (stand_in_id, holder_id) = (offer.stand_in_id, offer.holder_id)
  }

  day = march(terms.period.first.day + rng.below(3))
  that_day = Terms { ..terms, period: Period { first: day, last: day } }
  is_allowed = is_stranded
    and day <= terms.period.last
    and model_offers(company, here, that_day, march(1))
      .any(it => (it.stand_in_id, it.holder_id) == (stand_in_id, holder_id))
  expect_answer(@secretary, Server.offers.choose(id, stand_in_id, holder_id, day), is_allowed)
  if is_allowed {
    ids = @secretary.send(Server.stand_ins.list()).map(it => it.id)
    @appointments[new_id(ids, @appointments.keys())] = Appointment {
      holder_id,
      stand_in_id,
      first: day,
      last: day,
      contract_id: id,
    }
  }
}

fn Model.is_free(self, id: Str, absence: Absence) -> Bool {
  not @absences.any((other_id, other) => {
    other_id != id
      and other.person_id == absence.person_id
      and share_a_day(
        other.period.first, other.period.last, absence.period.first, absence.period.last,
      )
  })
}

fn expect_answer<T: Owned>(client: TestClient, call: ExportCall<T>, is_allowed: Bool) {
  if is_allowed {
    _ = client.send(call)
  } else {
    expect client.send(call) fails e and e.kind is :invalid
  }
}

fn share_a_day(first: Date, last: Date, other_first: Date, other_last: Date) -> Bool {
  first.through(last).any(day => other_first <= day <= other_last)
}

// Nobody is away after 12 March.
fn some_days(edit rng: Rng) -> Period {
  first = 1 + rng.below(8)
  in_march(first, first + rng.below(5))
}

fn one_of<T: Copy + Owned>(edit rng: Rng, items: [T]) -> T { items[rng.below(items.size)] }

fn new_id(listed: [Text], known: [Text]) -> Text {
  [id] = listed.filter(it => not known.has(it)) else panic("there isn't just one new row")
  id
}

// ## Replies

fn Model.company(self) -> Company {
  Company {
    rules: @rules.values(),
    holders: @people.keys()
      .filter_map(id => @people[id].authority.map(authority => Holder { id, authority })),
    absences: @absences.values(),
    appointments: @appointments.values(),
  }
}

fn Model.names_away(self, day: Date) -> List<Text> {
  @absences.values()
    .filter(it => it.period.first <= day <= it.period.last and not @people[it.person_id].has_left)
    .map(it => @people[it.person_id].name)
    .sorted()
}

fn Model.label(self, rule: Rule) -> Text { rule.signers_label(id => @departments[id]) }

fn Model.shown(self, group: Group) -> ShownGroup {
  signatures = group.signers.map(signer => {
    Holder { id, authority } = signer.holder
    Signature {
      name: @people[signer.person_id].name,
      title: "{authority.office.label}, {@departments[authority.department_id]}",
      in_place_of: if id == signer.person_id { none } else { @people[id].name },
    }
  })

  ShownGroup { rule: @label(group.rule), signatures }
}

fn Model.compare_calendar(self) {
  (company, month) = (@company(), @secretary.send(Server.calendar.month(none)))
  all_in = Company { ..company, absences: [] }
  lost = model_losses(all_in, company, in_march(1, 13))
  expect amounts_in(month.standing_gaps) == model_gaps(all_in, march(1))
  expect @secretary.send(Server.signing_rules.list()).gaps == month.standing_gaps
  expect day_by_day(month.shortfalls) == lost
  expect day_by_day(@secretary.send(Server.calendar.ahead())) == lost
  expect month.days.filter(it => not it.gaps.is_empty()).map(it => (it.date, amounts_in(it.gaps)))
    == lost
  expect month.days.map(it => (it.date, it.away))
    == march(1).through(march(31)).map(day => (day, @names_away(day)))
}

// The preview is for a new absence, or in place of one that's saved.
fn Model.compare_preview(self, edit rng: Rng) {
  (person_id, period) = (one_of(edit rng, @people.keys()), some_days(edit rng))
  if @people[person_id].has_left { return }
  replacing = @absences.keys().filter(id => @absences[id].person_id == person_id).get(rng.below(2))
  others = @absences.keys().filter(id => id != replacing).map(id => @absences[id])
  usual = Company { ..@company(), absences: others }
  actual = Company { ..usual, absences: others + [Absence { person_id, period }] }
  preview = @people[person_id].client.send(Server.absences.preview(period, replacing))
  expect day_by_day(preview.shortfalls) == model_losses(usual, actual, period)
  if replacing is some(id) {
    expect day_by_day(@people[person_id].client.send(Server.absences.impact(id)))
      == model_losses(usual, @company(), @absences[id].period)
  }

  stranded = @contracts.keys().filter(id => {
    model_standing(usual, @contracts[id], march(1)) is :can_be_signed(_)
      and model_standing(actual, @contracts[id], march(1)) is not :can_be_signed(_)
  })

  expect preview.stranded.map(it => it.saved.id).sorted() == stranded.sorted()
}

fn Model.compare_contracts(self) {
  listed = @secretary.send(Server.contracts.list())
  expect listed.map(it => it.saved.id).sorted() == @contracts.keys().sorted()
  for contract in listed {
    terms = @contracts[contract.saved.id]
    expect contract.saved.details == details_with(terms)
    expect contract.standing == model_standing(@company(), terms, march(1))
  }
}

fn Model.compare_stand_ins(self) {
  listed = @secretary.send(Server.stand_ins.list())
  expect listed.map(it => it.id).sorted() == @appointments.keys().sorted()
  tab = @secretary.open_tab("/stand-ins")
  expect listed.is_empty() or column_texts(tab, 5) == listed.map(row => @contract_of(row.id))
  tab.close()

  left_over = @appointments.keys().filter(id => {
    others = @appointments.keys().filter(it => it != id).map(it => @appointments[it])
    @contract_of(id) == "Contract removed"
      and @stranded_in(Company { ..@company(), appointments: others }).is_empty()
  })

  described = left_over.map(id => {
    Appointment { stand_in_id, holder_id, first, .. } = @appointments[id]
    "{@people[stand_in_id].name} for {@people[holder_id].name}, {first.day} Mar 2027"
  })

  expect left_over_for(@secretary).sorted() == described.sorted()
}

fn Model.contract_of(self, appointment_id: Str) -> Text {
  id = @appointments[appointment_id].contract_id else return "None"
  if @contracts.has(id) { "Lot" } else { "Contract removed" }
}

fn Model.compare_plan(self, cents: Cents, day: Date, limit: Size) {
  (company, plan) = (@company(), @secretary.send(Server.planner.plan(Amount { cents }, day, limit)))
  answer = plan.answer else panic("an amount has an answer")
  applying = company.rules.filter(rule => rule.band.has(cents))
  expect (plan.day, answer.amount.cents) == (day, cents)
  expect answer.rules.sorted() == applying.map(rule => @label(rule)).sorted()

  choices = model_choices(company, cents, day).map(ways => ways.map(way => @shown(way)))
  sizes = [1, 2, 3].filter(size => choices.any(ways => ways[0].signatures.size == size))
  expect answer.by_size.map(it => it.size) == sizes
  for sent in answer.by_size {
    of_size = choices.filter(ways => ways[0].signatures.size == sent.size)
    expect (sent.count, sent.groups.size) == (of_size.size, min(of_size.size, limit))
    expect of_size.count(ways => sent.groups.any(group => ways.has(group))) == sent.groups.size
  }

  chance = day.through(march(13)).first_where(it => not model_groups(company, cents, it).is_empty())
  expect answer.next_chance == if chance == day { none } else { chance }
  expect plan.tiers.filter(it => it.band.has(cents)).map(it => (it.has_rule, it.fewest))
    == [(not applying.is_empty(), sizes.min())]
  expect plan.away.map(it => (it.name, it.stand_ins.sorted()))
    == @names_away(day).map(name => (name, @names_covering(name, day)))
}

fn Model.names_covering(self, name: Str, day: Date) -> List<Text> {
  @appointments.values()
    .filter(it => @people[it.holder_id].name == name and it.first <= day <= (it.last else day))
    .map(it => @people[it.stand_in_id].name)
    .filter(stand_in => not @names_away(day).has(stand_in))
    .sorted()
}
