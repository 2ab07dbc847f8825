// The forms that add a contract and change one.
import editing { Draft }
import ../../src/contracts { Details, SavedContract }
import ./layout { Field }
import ./parts { FormButtons, FormDialog }

pub view NewContractDialog(on.close) {
  var draft = Draft<Details>.blank()

  <FormDialog title="New contract" on.close={on.close()}>
    <form
      edits={edit @draft}
      key={1}
      on.submit={
        await Server.contracts.add(form)
        on.close()
      }
    >
      <ContractFields contract={edit @draft}/>
      <FormButtons on.cancel={on.close()}/>
    </form>
  </FormDialog>
}

pub view ContractEditor(saved: SavedContract, on.close) {
  var draft = Draft.of(saved.details)

  <FormDialog title="Change a contract" on.close={on.close()}>
    <form
      edits={edit @draft}
      key={saved.id}
      on.submit={
        await Server.contracts.update(saved.id, form)
        on.close()
      }
    >
      <ContractFields contract={edit @draft}/>
      <FormButtons on.cancel={on.close()}/>
    </form>
  </FormDialog>
}

view ContractFields(edit contract: Draft<Details>) {
  <Field label="Title" value={edit @contract.title} required/>
  <Field
    label="Amount ($)"
    value={edit @contract.amount}
    inputmode="decimal"
    placeholder="0.00"
    required
  />
  <div class="pair">
    <Field label="First day to sign" type="date" value={edit @contract.period.first} required/>
    <Field label="Last day to sign" type="date" value={edit @contract.period.last} required/>
  </div>
}
