// The forms that add an absence and change one.
import editing { Draft }
import ../../share/days { Period }
import ../../src/absences { Details, OwnAbsence }
import ../../src/planning/coverage { Shortfall }
import ./contract_parts { ContractList }
import ./layout { Field }
import ./parts { FormButtons, FormDialog, ShortfallList }

pub view NewAbsenceDialog(on.close) {
  var draft = Draft<Details>.blank()

  <FormDialog title="New absence" on.close={on.close()}>
    <form
      edits={edit @draft}
      key={1}
      on.submit={
        await Server.absences.add(form)
        on.close()
      }
    >
      <AbsenceFields absence={edit @draft}/>
      <FormButtons on.cancel={on.close()}/>
    </form>
  </FormDialog>
}

pub view AbsenceEditor(absence: OwnAbsence, on.close) {
  var draft = Draft.of(absence.details)

  <FormDialog title="Change an absence" on.close={on.close()}>
    <form
      edits={edit @draft}
      key={absence.id}
      on.submit={
        await Server.absences.update(absence.id, form)
        on.close()
      }
    >
      <AbsenceFields absence={edit @draft} id={absence.id}/>
      <FormButtons on.cancel={on.close()}/>
    </form>
  </FormDialog>
}

view AbsenceFields(edit absence: Draft<Details>, id: Text? = none) {
  <div class="pair">
    <Field label="First day away" type="date" value={edit @absence.period.first} required/>
    <Field label="Last day away" type="date" value={edit @absence.period.last} required/>
  </div>
  <Field
    label="Note (optional)"
    value={edit @absence.note}
    placeholder="Only you and the secretary can read this"
  />
  if @absence.period.value() is some(period) { <AbsencePreview period={period} replacing={id}/> }
}

// What being away would leave unsigned, so that it can be seen before the trip is booked.
view AbsencePreview(period: Period, replacing: Text?) {
  live preview = Server.absences.preview(period, replacing)

  found = @preview else return

  <NewGaps shortfalls={found.shortfalls}/>
  if not found.stranded.is_empty() {
    <div class="impact stranded">
      <p>
        "It would strand {found.stranded.size.with_noun("contract", "contracts")}. You can still save it."
      </p>
      <ContractList contracts={found.stranded}/>
    </div>
  }
}

// What a saved absence leaves unsigned.
pub view Impact(id: Str) {
  live impact = Server.absences.impact(id)

  if @impact is some(shortfalls) { <NewGaps shortfalls={shortfalls}/> }
}

view NewGaps(shortfalls: [Shortfall]) {
  <div class="impact">
    if shortfalls.is_empty() {
      <p class="status success">"This leaves no new gaps."</p>
    } else {
      <p>"Without you, nobody could sign for these amounts. Ask the secretary about a stand-in."</p>
      <ShortfallList shortfalls={shortfalls}/>
    }
  </div>
}
