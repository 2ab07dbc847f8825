// One day at a glance: what each amount takes, and who is away.
import locale
import time { Date }
import ../../share/days
import ../../share/money { Amount }
import ../../src/away { Absentee }
import ../../src/planning/coverage { Tier }
import ./answer { signatures }
import ./parts { Nameplate }

pub view TiersSection(tiers: [Tier], day: Date, chosen: Amount?, on.choose: Amount) {
  <section>
    <h2>"Every amount on {days.label(day)}"</h2>
    <ul class="tiers">
      for tier in tiers key tier.band.low() {
        <li>
          <button
            class="plain"
            class.gap={tier.fewest is none}
            aria-pressed={chosen is some(amount) and tier.band.has(amount.cents)}
            on.click={on.choose(tier.band.to else tier.band.from)}
          >
            <span class="band">{tier.band.label()}</span>
            match tier.fewest {
              some(count) => <span class="badge success">{signatures(count)}</span>
              none if tier.has_rule => <span class="badge danger">"Nobody can sign"</span>
              none => <span class="badge danger">"No rule"</span>
            }
          </button>
        </li>
      }
    </ul>
  </section>
}

pub view AwaySection(away: [Absentee], day: Date) {
  <section>
    <h2>"Away on {days.label(day)}"</h2>
    if away.is_empty() { <p class="empty">"Everyone is in."</p> }
    <ul class="list away">
      for absentee in away { <AbsenteeRow absentee={absentee}/> }
    </ul>
  </section>
}

view AbsenteeRow(absentee: Absentee) {
  <li>
    <Nameplate name={absentee.name}>
      "{absentee.title} · {absentee.period.label()}"
      if not absentee.note.is_blank() { " · {absentee.note}" }
    </Nameplate>
    if not absentee.stand_ins.is_empty() {
      <span class="badge">"Covered by {locale.list(absentee.stand_ins, :disjunction)}"</span>
    } else if absentee.has_authority {
      <span class="badge warning">"No stand-in"</span>
    }
  </li>
}
