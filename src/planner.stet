// Answers "who can sign for this amount on this day?", with names in place of ids.
import time { Date }
import server/backend { Now, User }
import /share/days
import /share/money { Amount, Cents }
import ./away
import ./planning/company { Company, Signer }
import ./planning/coverage { Tier }
import ./planning/groups { Group, can_sign }
import ./directory
import ./signing_rules
import ./state { State }

// `title` is the authority that they sign with, which for a stand-in is their colleague's.
pub data Signature { name: Text, title: Text, in_place_of: Text? }
pub data ShownGroup { rule: Text, signatures: List<Signature> }

// The groups that have `size` people. There are `count` of them, of which `groups` has the first.
pub data GroupsOfSize { size: Int, count: Int, groups: List<ShownGroup> }

// `rules` are those whose bands have the amount. `next_chance` is only given if nobody can sign.
pub data Answer {
  amount: Amount,
  rules: List<Text>,
  by_size: List<GroupsOfSize>,
  next_chance: Date?,
}

pub data Plan { day: Date, tiers: List<Tier>, away: List<away.Absentee>, answer: Answer? }

// With no `day`, it's for today. `limit` is the most groups to send of each size.
export query plan(
  user: User,
  db: State,
  now: Now,
  amount: Amount?,
  day: Date?,
  limit: Size,
) -> Plan {
  claim succeeds and result.day == (day else days.today_at(now))
  claim succeeds and result.tiers == coverage.tiers_on(db.company(), result.day)
  claim succeeds and match (amount, result.answer) {
    (some(asked), some(given)) => is_right_verdict(given, db.company(), asked.cents, result.day)
    (asked, given) => asked is none and given is none
  }

  (company, chosen) = (db.company(), day else days.today_at(now))
  Plan {
    day: chosen,
    tiers: coverage.tiers_on(company, chosen),
    away: away.on_day(db, user, company, chosen),
    answer: amount.map(it => answer(db, company, it, chosen, limit)),
  }
}

// It says that nobody can sign just when that's so, and then gives the first day when someone can.
spec fn is_right_verdict(given: Answer, company: Company, cents: Cents, day: Date) -> Bool {
  given.amount.cents == cents
    and given.by_size.is_empty() != can_sign(company, cents, day)
    and if given.next_chance is some(chance) { chance > day and can_sign(company, cents, chance) }
    and every later: Date {
      if given.by_size.is_empty() and later > day and can_sign(company, cents, later) {
        given.next_chance is some(chance) and chance <= later
      }
    }
}

fn answer(db: State, company: Company, amount: Amount, day: Date, limit: Size) -> Answer {
  claim is_right_verdict(result, company, amount.cents, day)

  found = groups.smallest(company, amount.cents, day)
  applying = company.rules.filter(rule => rule.band.has(amount.cents))
  Answer {
    amount,
    rules: applying.map(rule => signing_rules.signers_label(db, rule)),
    by_size: by_size(db, found, limit),
    next_chance: if found.is_empty() {
      coverage.next_chance(company, amount.cents, day)
    } else {
      none
    },
  }
}

fn by_size(db: State, found: [Group], limit: Size) -> List<GroupsOfSize> {
  claim result.is_empty() == found.is_empty()

  var sizes = Map<Int, GroupsOfSize>()
  for i, group in found {
    invariant (sizes.size == 0) == (i == 0)

    size = group.signers.size
    edit same_size = sizes.get_or_insert(size, GroupsOfSize { size, count: 0, groups: [] })
    same_size.count += 1
    if same_size.groups.size < limit { same_size.groups.push(shown(db, group)) }
  }

  sizes.values()
}

fn shown(db: State, group: Group) -> ShownGroup {
  ShownGroup {
    rule: signing_rules.signers_label(db, group.rule),
    signatures: group.signers.map(signer => signature(db, signer)),
  }
}

fn signature(db: State, signer: Signer) -> Signature {
  Signature {
    name: db.name_of(signer.person_id),
    title: directory.title_of(db, signer.holder.id),
    in_place_of: if signer.is_standing_in() { db.name_of(signer.holder.id) } else { none },
  }
}
