// The forms that add a contract and change one.
import editing { Draft }
import time { Date }
import widgets/toasts
import ../../share/days { Period }
import ../../share/money { Amount }
import ../../src/contracts { Details, SavedContract }
import ./layout { Field }
import ./parts { FormButtons, FormDialog }

// `asked` is the amount and the day of the planner's answer that it's to start from.
pub view NewContractDialog(asked: (Amount, Date)? = none, on.close) {
  var draft = Draft<Details>.blank().preset((edit new) => {
    (amount, day) = asked else return
    new.amount.set(amount)
    new.period.set(Period { first: day, last: day })
  })

  <FormDialog title="New contract" on.close={on.close()}>
    <form
      edits={edit @draft}
      key={1}
      on.submit={
        await Server.contracts.add(form)
        toasts.show("It's been added to the contracts.", kind: :success)
        on.close()
      }
    >
      <ContractFields contract={edit @draft}/>
      <FormButtons on.cancel={on.close()}/>
    </form>
  </FormDialog>
}

pub view ContractEditor(saved: SavedContract, on.close) {
  var draft = Draft.of(saved.details)

  <FormDialog title="Change a contract" on.close={on.close()}>
    <form
      edits={edit @draft}
      key={saved.id}
      on.submit={
        await Server.contracts.update(saved.id, form)
        on.close()
      }
    >
      <ContractFields contract={edit @draft}/>
      <FormButtons on.cancel={on.close()}/>
    </form>
  </FormDialog>
}

view ContractFields(edit contract: Draft<Details>) {
  <Field label="Title" value={edit @contract.title} required/>
  <Field
    label="Amount ($)"
    value={edit @contract.amount}
    inputmode="decimal"
    placeholder="0.00"
    required
  />
  <div class="pair">
    <Field label="First day to sign" type="date" value={edit @contract.period.first} required/>
    <Field label="Last day to sign" type="date" value={edit @contract.period.last} required/>
  </div>
}
