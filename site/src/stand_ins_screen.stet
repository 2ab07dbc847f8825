// Who stands in for whom.
import fields
import icons { Icon }
import time { Date }
import extra/data_table { column }
import ../../src/account
import ../../src/directory { Colleague }
import ../../src/stand_ins { ForContract, StandInRow, Status }
import ./layout { Field, Heading, Shell }
import ./parts { FormButtons, FormDialog, Nameplate, RemoveButton, confirm_removal }
import ./tables { SearchableTable, worded_by }

// `contract_title` is only for sorting, which puts the rows that have none last.
data Row { appointment: StandInRow, status: Text, contract: Text, contract_title: Text? }

Row is fields.Fields

view StandInsScreen() at "/stand-ins" in Shell {
  live me = await Server.account.me()
  live appointments = await Server.stand_ins.list()
  live everyone = await Server.directory.list()
  live rows = @appointments.map(it => row_of(it))
  live columns = [
    column("appointment.stand_in", "Stand-in", also_shows: ["appointment.own_title"]),
    column("appointment.holder", "Signs for", also_shows: ["appointment.holder_title"]),
    column("appointment.term", "Appointed for", sortable: false),
    worded_by(column("appointment.status", "Today"), "status"),
    worded_by(column("contract_title", "For contract", width: 200, cell_class: "wrap"), "contract"),
    data_table.actions_column("Actions"),
  ].filter(it => @me.is_secretary or not it.is_actions)
  var is_adding = false

  <Heading
    title="Stand-ins"
    summary="A stand-in signs with a colleague's authority, only while that colleague is away."
  >
    if @me.is_secretary {
      <button class="primary" on.click={@is_adding = true}>
        <Icon name={icons.plus}/>"Appoint a stand-in"
      </button>
    }
  </Heading>
  <SearchableTable
    rows={@rows}
    id_of={row => row.appointment.id}
    columns={@columns}
    label="Stand-ins"
    empty="No stand-ins have been appointed."
  >
    view cell(row, field) {
      it = row.appointment

      match field {
        "appointment.stand_in" => <Nameplate name={it.stand_in}>{it.own_title}</Nameplate>
        "appointment.holder" => <Nameplate name={it.holder}>{it.holder_title}</Nameplate>
        "appointment.term" => "{it.term}"
        "appointment.status" => <span class={status_class(it.status)}>{row.status}</span>
        "contract_title" => <span class={contract_class(it.contract)}>{row.contract}</span>
        else => <RemoveAppointment row={it}/>
      }
    }
  </SearchableTable>
  if @is_adding {
    <AppointmentDialog everyone={@everyone} today={@me.today} on.close={@is_adding = false}/>
  }
}

fn row_of(appointment: StandInRow) -> Row {
  (contract, contract_title): (Text, Text?) = match appointment.contract {
    :never_had_one => ("None", none)
    :titled(title) => (title, title)
    :removed => ("Contract removed", none)
  }

  Row { appointment, status: status_label(appointment.status), contract, contract_title }
}

table status_label(status: Status) -> Str {
  :signing   => "Standing in"
  :also_away => "Both are away"
  :ready     => "Not needed"
  :upcoming  => "Not started"
  :ended     => "Ended"
}

table status_class(status: Status) -> Literal {
  :signing            => "badge success"
  :also_away          => "badge danger"
  :ready              => "badge"
  :upcoming or :ended => "muted"
}

table contract_class(contract: ForContract) -> Literal {
  :never_had_one => "muted"
  :titled(_)     => ""
  :removed       => "badge warning"
}

view RemoveAppointment(row: StandInRow) {
  live subject = "{row.stand_in} as stand-in for {row.holder}"

  <RemoveButton
    subject={@subject}
    on.click={
      if await confirm_removal("Remove {@subject}?", row.term) {
        await Server.stand_ins.remove(row.id)
      }
    }
  />
}

view AppointmentDialog(everyone: [Colleague], today: Date, on.close) {
  <FormDialog title="New stand-in" on.close={on.close()}>
    // allow(unchecked-edit): It only suggests today's date.
    <form
      on.submit={
        await Server.stand_ins.appoint(form)
        on.close()
      }
    >
      <PersonField
        label="While this colleague is away"
        name="holder_id"
        choices={everyone.filter(it => it.details.authority is not none)}
      />
      <PersonField
        label="This person signs for them"
        name="stand_in_id"
        choices={everyone.filter(it => not it.has_left)}
      />
      <div class="pair">
        <Field label="First day" name="first" type="date" value="{today}" required/>
        <Field label="Last day, if any" name="last" type="date"/>
      </div>
      <FormButtons accept="Appoint" on.cancel={on.close()}/>
    </form>
  </FormDialog>
}

view PersonField(label: Str, choices: [Colleague], ...select) {
  <div>
    <label>
      {label}
      <select required ...>
        <option value="">"Choose someone"</option>
        for person in choices {
          <option value={person.id}>
            {person.details.name}
            if not person.office.is_empty() { " ({person.office}, {person.department})" }
          </option>
        }
      </select>
    </label>
  </div>
}
