// Small views of contracts, which several screens use.
import icons { Icon }
import ../../share/days
import ../../src/contracts { ListedContract }

pub view StandingNote(contract: ListedContract) {
  <div class="standing">
    match contract.standing {
      :stranded(has_rule, next_chance) => {
        <span class="badge danger"><Icon name={icons.triangle_alert}/>"Stranded"</span>
        <span class="detail">
          match next_chance {
            some(day) => "Next possible on {days.label(day)}"
            none if has_rule => "No later day would work either"
            none => "No rule covers its amount"
          }
        </span>
      }
      :overdue => {
        <span class="badge warning">"Overdue"</span>
        <span class="detail">"No days left"</span>
      }
      :can_be_signed(day) => {
        <span class="badge success">"Can be signed"</span>
        <a class="detail" href="/?amount={contract.saved.details.amount}&day={day}">
          "Earliest on {days.label(day)}"
        </a>
      }
    }
  </div>
}

pub fn is_stranded(contract: ListedContract) -> Bool { contract.standing is :stranded(_, _) }

pub view ContractList(contracts: [ListedContract]) {
  <ul class="list contracts">
    for contract in contracts key contract.saved.id {
      details = contract.saved.details

      <li>
        <div>
          <strong>{details.title}</strong>
          <small>"{details.amount.label()} · {details.period.label()} · {contract.owner}"</small>
        </div>
        <StandingNote contract={contract}/>
      </li>
    }
  </ul>
}
