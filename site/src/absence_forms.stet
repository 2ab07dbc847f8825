// The forms that add an absence and change one.
import editing { Draft }
import ../../share/days { Period }
import ../../src/absences { Details, OwnAbsence }
import ./contract_parts { ContractList }
import ./layout { Field }
import ./parts { FormButtons, FormDialog, ShortfallList }

pub view NewAbsenceDialog(on.close) {
  var draft = Draft<Details>.blank()

  <FormDialog title="New absence" on.close={on.close()}>
    <form
      edits={edit @draft}
      key={1}
      on.submit={
        await Server.absences.add(form)
        on.close()
      }
    >
      <AbsenceFields absence={edit @draft}/>
      <FormButtons on.cancel={on.close()}/>
    </form>
  </FormDialog>
}

pub view AbsenceEditor(absence: OwnAbsence, on.close) {
  var draft = Draft.of(absence.details)

  <FormDialog title="Change an absence" on.close={on.close()}>
    <form
      edits={edit @draft}
      key={absence.id}
      on.submit={
        await Server.absences.update(absence.id, form)
        on.close()
      }
    >
      <AbsenceFields absence={edit @draft} id={absence.id}/>
      <FormButtons on.cancel={on.close()}/>
    </form>
  </FormDialog>
}

view AbsenceFields(edit absence: Draft<Details>, id: Text? = none) {
  <div class="pair">
    <Field label="First day away" type="date" value={edit @absence.period.first} required/>
    <Field label="Last day away" type="date" value={edit @absence.period.last} required/>
  </div>
  <Field
    label="Note (optional)"
    value={edit @absence.note}
    placeholder="Only you and the secretary can read this"
  />
  if @absence.period.value() is some(period) {
    <Impact period={period} replacing={id}/>
    <Stranding period={period} replacing={id}/>
  }
}

view Stranding(period: Period, replacing: Text?) {
  live stranding = Server.absences.stranding(period, replacing)

  contracts = @stranding else return

  if contracts.is_empty() { return }

  <div class="impact stranded">
    <p>
      "It would strand {contracts.size.with_noun("contract", "contracts")}. You can still save it."
    </p>
    <ContractList contracts={contracts}/>
  </div>
}

// What being away would leave unsigned, so that it can be seen before the trip is booked.
pub view Impact(period: Period, replacing: Text?) {
  live impact = Server.absences.impact(period, replacing)

  shortfalls = @impact else return

  <div class="impact">
    if shortfalls.is_empty() {
      <p class="status success">"This leaves no new gaps."</p>
    } else {
      <p>"Without you, nobody could sign for these amounts. Ask the secretary about a stand-in."</p>
      <ShortfallList shortfalls={shortfalls}/>
    }
  </div>
}
