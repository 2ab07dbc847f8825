// Small views of contracts, which several screens use.
import icons { Icon }
import ../../share/days
import ../../src/contracts { ListedContract }

pub view StandingNote(contract: ListedContract) {
  (verdict, detail) = standing_words(contract)

  <div class="standing">
    match contract.standing {
      :stranded(_, _) => {
        <span class="badge danger"><Icon name={icons.triangle_alert}/>{verdict}</span>
        <span class="detail">{detail}</span>
      }
      :overdue => {
        <span class="badge warning">{verdict}</span>
        <span class="detail">{detail}</span>
      }
      :can_be_signed(day) => {
        <span class="badge success">{verdict}</span>
        <a class="detail" href="/?amount={contract.saved.details.amount}&day={day}">{detail}</a>
      }
    }
  </div>
}

pub fn standing_words(contract: ListedContract) -> (Text, Text) {
  match contract.standing {
    :stranded(_, some(day)) => ("Stranded", "Next possible on {days.label(day)}")
    :stranded(true, none) => ("Stranded", "No later day would work either")
    :stranded(false, none) => ("Stranded", "No rule covers its amount")
    :overdue => ("Overdue", "No days left")
    :can_be_signed(day) => ("Can be signed", "Earliest on {days.label(day)}")
  }
}

pub fn is_stranded(contract: ListedContract) -> Bool { contract.standing is :stranded(_, _) }

pub view ContractList(contracts: [ListedContract]) {
  <ul class="list contracts">
    for contract in contracts key contract.saved.id {
      details = contract.saved.details

      <li>
        <div>
          <strong>{details.title}</strong>
          <small>"{details.amount.label()} · {details.period.label()} · {contract.owner}"</small>
        </div>
        <StandingNote contract={contract}/>
      </li>
    }
  </ul>
}
