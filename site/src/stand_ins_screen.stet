// Who stands in for whom.
import icons { Icon }
import time { Date }
import extra/data_table { DataTable, column }
import ../../src/account
import ../../src/directory { Colleague }
import ../../src/stand_ins { StandInRow, Status }
import ./layout { Field, Heading, Shell }
import ./parts { FormButtons, FormDialog, Nameplate, RemoveButton, confirm_removal }

view StandInsScreen() at "/stand-ins" in Shell {
  live me = await Server.account.me()
  live rows = await Server.stand_ins.list()
  live everyone = await Server.directory.list()
  live columns = [
    column("stand_in", "Stand-in"),
    column("holder", "Signs for"),
    column("term", "Appointed for", sortable: false),
    column("status", "Today"),
    column("contract_title", "For contract", width: 200, cell_class: "wrap"),
    data_table.actions_column("Actions"),
  ].filter(it => @me.is_secretary or not it.is_actions)
  live table = data_table.table(@rows, row => row.id, @columns)
  var is_adding = false

  <Heading
    title="Stand-ins"
    summary="A stand-in signs with a colleague's authority, only while that colleague is away."
  >
    if @me.is_secretary {
      <button class="primary" on.click={@is_adding = true}>
        <Icon name={icons.plus}/>"Appoint a stand-in"
      </button>
    }
  </Heading>
  <DataTable table={@table} label="Stand-ins" empty="No stand-ins have been appointed.">
    view cell(row, field) {
      match field {
        "stand_in" => <Nameplate name={row.stand_in}>{row.own_title}</Nameplate>
        "holder" => <Nameplate name={row.holder}>{row.holder_title}</Nameplate>
        "term" => "{row.term}"
        "status" => <StatusBadge status={row.status}/>
        "contract_title" => match row.contract_title {
          some(title) => "{title}"
          none if row.is_contract_removed => <span class="badge warning">"Contract removed"</span>
          none => <span class="muted">"None"</span>
        }
        else => <RemoveAppointment row={row}/>
      }
    }
  </DataTable>
  if @is_adding {
    <AppointmentDialog everyone={@everyone} today={@me.today} on.close={@is_adding = false}/>
  }
}

view StatusBadge(status: Status) {
  match status {
    :signing => <span class="badge success">"Standing in"</span>
    :also_away => <span class="badge danger">"Both are away"</span>
    :ready => <span class="badge">"Not needed"</span>
    :upcoming => <span class="muted">"Not started"</span>
    :ended => <span class="muted">"Ended"</span>
  }
}

view RemoveAppointment(row: StandInRow) {
  live subject = "{row.stand_in} as stand-in for {row.holder}"

  <RemoveButton
    subject={@subject}
    on.click={
      if await confirm_removal("Remove {@subject}?", row.term) {
        await Server.stand_ins.remove(row.id)
      }
    }
  />
}

view AppointmentDialog(everyone: [Colleague], today: Date, on.close) {
  <FormDialog title="New stand-in" on.close={on.close()}>
    // allow(unchecked-edit): It only suggests today's date.
    <form
      on.submit={
        await Server.stand_ins.appoint(form)
        on.close()
      }
    >
      <PersonField
        label="While this colleague is away"
        name="holder_id"
        choices={everyone.filter(it => it.details.authority is not none)}
      />
      <PersonField
        label="This person signs for them"
        name="stand_in_id"
        choices={everyone.filter(it => not it.has_left)}
      />
      <div class="pair">
        <Field label="First day" name="first" type="date" value="{today}" required/>
        <Field label="Last day, if any" name="last" type="date"/>
      </div>
      <FormButtons accept="Appoint" on.cancel={on.close()}/>
    </form>
  </FormDialog>
}

view PersonField(label: Str, choices: [Colleague], ...select) {
  <div>
    <label>
      {label}
      <select required ...>
        <option value="">"Choose someone"</option>
        for person in choices {
          <option value={person.id}>
            {person.details.name}
            if not person.office.is_empty() { " ({person.office}, {person.department})" }
          </option>
        }
      </select>
    </label>
  </div>
}
