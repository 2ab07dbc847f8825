// The contracts that are still to be signed.
import calls
import fields
import icons { Icon }
import locale
import extra/data_table { column }
import widgets/toasts
import ../../src/account
import ../../src/aftermath { Aftermath }
import ../../src/contracts { ListedContract, SavedContract }
import ./contract_forms { ContractEditor, NewContractDialog }
import ./contract_parts { StandingNote, is_stranded, standing_words }
import ./layout { Heading, Shell }
import ./offers_dialog { OffersDialog }
import ./parts { EditButton, RemoveButton, confirm_removal }
import ./tables { SearchableTable }

data Row { contract: ListedContract, amount: Text, days: Text, standing: Text }

Row is fields.Fields

view ContractsScreen() at "/contracts" in Shell {
  live me = await Server.account.me()
  live all = await Server.contracts.list()
  live rows = @all.map(it => row_of(it))
  live columns = [
    column("contract.saved.details.title", "Contract", cell_class: "wrap"),
    column("amount", "Amount", sortable: false, numeric: true),
    column("days", "Days to sign", sortable: false),
    column("contract.owner", "Owner", cell_class: "wrap"),
    column("standing", "Where it stands", sortable: false, width: 216, cell_class: "wrap"),
    data_table.actions_column("Actions", width: 104),
  ]
  var is_adding = false

  // A row's dialogs are drawn here, since someone else's change can move the row to another page.
  var editing_id: Text? = none
  var asking_id: Text? = none

  <Heading
    title="Contracts"
    summary="What's still to be signed. Remove each once it's signed or dropped."
  >
    <button class="primary" on.click={@is_adding = true}>
      <Icon name={icons.plus}/>"Add a contract"
    </button>
  </Heading>
  <SearchableTable
    rows={@rows}
    id_of={row => row.contract.saved.id}
    columns={@columns}
    label="Contracts"
    empty="No contracts are waiting to be signed."
  >
    view cell(row, field) {
      contract = row.contract

      match field {
        "contract.saved.details.title" => <strong>{contract.saved.details.title}</strong>
        "amount" => "{row.amount}"
        "days" => "{row.days}"
        "contract.owner" => "{contract.owner}"
        "standing" => <div>
          <StandingNote contract={contract}/>
          if @me.is_secretary and is_stranded(contract) {
            <button
              class="small find-stand-in"
              aria-label="Find a stand-in for {contract.saved.details.title}"
              on.click={@asking_id = contract.saved.id}
            >
              "Find a stand-in"
            </button>
          }
        </div>
        else => if contract.may_change {
          <ContractActions saved={contract.saved} on.edit={@editing_id = contract.saved.id}/>
        }
      }
    }
  </SearchableTable>
  if @is_adding { <NewContractDialog on.close={@is_adding = false}/> }
  if @all.first_where(it => it.saved.id == @editing_id) is some(contract) {
    <ContractEditor saved={contract.saved} on.close={@editing_id = none}/>
  }
  if @all.first_where(it => it.saved.id == @asking_id) is some(contract) {
    <OffersDialog contract={contract.saved} on.close={@asking_id = none}/>
  }
}

fn row_of(contract: ListedContract) -> Row {
  (details, (verdict, detail)) = (contract.saved.details, standing_words(contract))
  Row {
    contract,
    amount: details.amount.label(),
    days: details.period.label(),
    standing: "{verdict} {detail}",
  }
}

view ContractActions(saved: SavedContract, on.edit) {
  live decision = calls.deciding_on(saved)
  live details = saved.details

  <div class="actions">
    <EditButton subject={@details.title} on.click={on.edit()}/>
    <RemoveButton
      subject={@details.title}
      on.click={
        about = "{@details.amount.label()}, {@details.period.label()}"
        if await confirm_removal("Remove {@details.title}?", about) {
          outcome = await Server.contracts.remove(@decision.seen)
          if outcome is some(aftermath) { tell(aftermath) }
        }
      }
    />
  </div>
}

// A stand-in who stays still has the authority, so that message waits to be dismissed.
fn tell(aftermath: Aftermath) {
  described = aftermath.appointments.join("; ")
  (noun, pronoun, stay) = if aftermath.appointments.size == 1 {
    ("appointment", "it", "it stays")
  } else {
    ("appointments", "them", "they stay")
  }

  match aftermath.fate {
    :removed => toasts.show("Removed {described}.", kind: :success, duration: 10s)
    :needed_by(titles) => {
      need = if titles.size == 1 { "needs" } else { "need" }
      toasts.show("{locale.list(titles)} still {need} the {noun}, so {stay}.", duration: 0s)
    }
    :left_for_secretary => toasts.show(
      "Only a secretary can remove the {noun}, so ask one to remove {pronoun}: {described}.",
      kind: :warning,
      duration: 0s,
    )
  }
}
