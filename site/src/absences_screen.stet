// A person's own absences.
import calls
import icons { Icon }
import time { Date }
import ../../src/absences { OwnAbsence }
import ../../src/account
import ./absence_forms { AbsenceEditor, Impact, NewAbsenceDialog }
import ./layout { Heading, Shell }
import ./parts { EditButton, RemoveButton, confirm_removal }

view AbsencesScreen() at "/absences" in Shell {
  live me = await Server.account.me()
  live all = await Server.absences.mine()
  live ahead = @all.filter(it => it.details.period.last >= @me.today)
  live past = @all.filter(it => it.details.period.last < @me.today).reversed()
  var is_adding = false

  <Heading title="My absences" summary="The days when you can't sign. Only you can change them.">
    <button class="primary" on.click={@is_adding = true}>
      <Icon name={icons.plus}/>"Add an absence"
    </button>
  </Heading>
  if @ahead.is_empty() {
    <p class="empty">"You have no absences coming up."</p>
  } else {
    <ul class="absences ahead">
      for absence in @ahead { <AbsenceRow absence={absence} today={@me.today}/> }
    </ul>
  }
  if not @past.is_empty() {
    <section>
      <h2>"Past absences"</h2>
      <ul class="absences past">
        for absence in @past { <AbsenceRow absence={absence} today={@me.today}/> }
      </ul>
    </section>
  }
  if @is_adding { <NewAbsenceDialog on.close={@is_adding = false}/> }
}

view AbsenceRow(absence: OwnAbsence, today: Date) {
  live period = absence.details.period
  live decision = calls.deciding_on(absence)
  var is_editing = false

  <li class="card">
    <div>
      <div class="row">
        <strong class="period">{@period.label()}</strong>
        if @period.has(today) { <span class="badge warning">"Away now"</span> }
      </div>
      <small class="about">
        {@period.day_count().with_noun("day", "days")}
        if not absence.details.note.is_blank() { " · {absence.details.note}" }
      </small>
      if @period.last >= today { <Impact id={absence.id}/> }
    </div>
    <div class="actions">
      <EditButton subject={@period.label()} on.click={@is_editing = true}/>
      <RemoveButton
        subject={@period.label()}
        on.click={
          if await confirm_removal("Remove this absence?", @period.label()) {
            await Server.absences.remove(@decision.seen)
          }
        }
      />
    </div>
    if @is_editing {
      <AbsenceEditor absence={absence} on.close={@is_editing = false}/>
    }
  </li>
}
