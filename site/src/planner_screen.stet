// The first screen: who can sign for an amount on a day. The question is kept in the address, so
// that an answer can be sent to a colleague as a link.
import icons { Icon }
import time { Date }
import ../../share/ethiopian
import ../../share/money { Amount, how_to_type }
import ../../src/account
import ../../src/calendar
import ../../src/contracts
import ../../src/planner
import ../../src/stand_ins
import ./answer { AnswerSection }
import ./contract_forms { NewContractDialog }
import ./contract_parts { ContractList, is_stranded }
import ./day_overview { AwaySection, TiersSection }
import ./getting_started { GettingStarted }
import ./layout { Heading, Shell }
import ./parts { ShortfallList }

const groups_at_first = 12

view PlannerScreen(
  edit amount: Text = "",
  edit day: Date? = none,
  edit limit: Size = groups_at_first,
) at "/" in Shell {
  live me = await Server.account.me()
  live plan = await Server.planner.plan(Amount.read(@amount), @day, @limit)
  live ahead = await Server.calendar.ahead()
  live all_contracts = await Server.contracts.list()
  live stranded = @all_contracts.filter(it => is_stranded(it))
  live is_unreadable = not @amount.is_blank() and Amount.read(@amount) is none
  var is_keeping = false

  <Heading
    title="Who can sign?"
    summary="Enter a contract's amount and the day when it's to be signed."
  />
  if not @plan.tiers.any(tier => tier.has_rule) {
    <GettingStarted is_secretary={@me.is_secretary}/>
  }
  <div class="card question">
    <label>
      "Amount in US dollars"
      <input
        value={edit @amount}
        inputmode="decimal"
        placeholder="0.00"
        autocomplete="off"
        aria-invalid={@is_unreadable}
      />
    </label>
    <label>
      "Signing date"
      <input
        type="date"
        value={@day else @me.today}
        on.change={@day = value}
        aria-label="Signing date"
      />
      <small>{ethiopian.from_gregorian(@plan.day).label()}</small>
    </label>
    if @is_unreadable {
      <p class="danger" role="status">"Enter {how_to_type}."</p>
    }
  </div>
  if @plan.day < @me.today {
    <p class="alert warning">
      "That day has passed. This goes by today's rules and people, so it isn't a record of who could sign then."
    </p>
  }
  if @plan.answer is some(answer) {
    <AnswerSection
      answer={answer}
      day={@plan.day}
      on.move={@day = value}
      on.more={@limit += 4 * groups_at_first}
    />
    if @plan.day >= @me.today {
      <div>
        <button on.click={@is_keeping = true}>
          <Icon name={icons.file_text}/>"Keep as a contract"
        </button>
      </div>
    }
    if @is_keeping {
      <NewContractDialog asked={(answer.amount, @plan.day)} on.close={@is_keeping = false}/>
    }
  }
  if not @stranded.is_empty() {
    <section class="stranded">
      <h2>
        <a href="/contracts">
          {@stranded.size.with_noun("stranded contract", "stranded contracts")}
        </a>
      </h2>
      <ContractList contracts={@stranded}/>
    </section>
  }
  if @me.is_secretary { <LeftOverSection/> }
  <div class="columns">
    <TiersSection
      tiers={@plan.tiers}
      day={@plan.day}
      chosen={@plan.answer?.amount}
      on.choose={@amount = "{value}"}
    />
    <AwaySection away={@plan.away} day={@plan.day}/>
  </div>
  if not @ahead.is_empty() {
    <section>
      <h2>"Gaps that absences leave in the next three months"</h2>
      <ShortfallList shortfalls={@ahead}/>
    </section>
  }
}

view LeftOverSection() {
  live found = Server.stand_ins.left_over()

  // Otherwise it would look as if there were none.
  if @found.failure is some(error) and error.kind is not :forbidden {
    <p class="alert warning">"Couldn't check for stand-ins whose contract was removed."</p>
  }

  all = @found else return

  if all.is_empty() { return }

  <section class="left-over">
    <h2>
      <a href="/stand-ins">
        {all.size.with_noun("stand-in", "stand-ins")}" whose contract was removed"
      </a>
    </h2>
    <p class="muted">
      "Each keeps the authority for that day until you remove the appointment, though no contract needs it."
    </p>
    <ul class="list">
      for it in all {
        <li><div><strong>"{it.stand_in} for {it.holder}"</strong><small>{it.term}</small></div></li>
      }
    </ul>
  </section>
}
