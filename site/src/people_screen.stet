// Everyone in the company, and their authority. The secretary also looks after accounts here.
import editing { Draft }
import extra/data_table { DataTable, column }
import ../../share/policy { Office }
import ../../src/account
import ../../src/departments
import ../../src/directory { Colleague }
import ./account_controls { AccountMenu, AccountSummary, InviteButton }
import ./departments_section { DepartmentsSection }
import ./layout { Field, Heading, Shell }
import ./parts { EditButton, FormButtons, FormDialog, Nameplate }

view PeopleScreen() at "/people" in Shell {
  live me = await Server.account.me()
  live everyone = await Server.directory.list()
  live all_departments = await Server.departments.list()
  live columns = [
    column("details.name", "Name"),
    column("office", "Office"),
    column("department", "Department"),
    data_table.actions_column("Actions", width: 104),
  ].filter(it => @me.is_secretary or not it.is_actions)
  live table = data_table.table(@everyone, person => person.id, @columns)

  <Heading title="People" summary="Who has authority to sign, and for which department.">
    if @me.is_secretary { <InviteButton/> }
  </Heading>
  <DataTable table={@table} label="People">
    view cell(person, field) {
      match field {
        "details.name" => <PersonName person={person} shows_account={@me.is_secretary}/>
        "office" if person.has_left => <span class="badge">"Has left"</span>
        "office" if person.office.is_empty() => <span class="muted">"No authority"</span>
        "actions" => <PersonActions person={person} choices={@all_departments}/>
        else => "{@table.cell_text(person, field)}"
      }
    }
  </DataTable>
  <DepartmentsSection all={@all_departments} may_change={@me.is_secretary}/>
}

view PersonName(person: Colleague, shows_account: Bool) {
  <Nameplate name={person.details.name}>
    if shows_account { <AccountSummary id={person.id}/> }
  </Nameplate>
}

view PersonActions(person: Colleague, choices: [departments.Department]) {
  var is_editing = false

  <div class="actions">
    if not person.has_left {
      <EditButton subject={person.details.name} on.click={@is_editing = true}/>
    }
    <AccountMenu id={person.id}/>
  </div>
  if @is_editing {
    <PersonEditor person={person} choices={choices} on.close={@is_editing = false}/>
  }
}

view PersonEditor(person: Colleague, choices: [departments.Department], on.close) {
  var draft = Draft.of(person.details)

  <FormDialog title="Name and authority" on.close={on.close()}>
    <form
      edits={edit @draft}
      key={person.id}
      on.submit={
        await Server.directory.update(person.id, form)
        on.close()
      }
    >
      <Field label="Full name" value={edit @draft.name} required/>
      <label>
        <input type="checkbox" role="switch" checked={edit @draft.authority}/>
        "Has authority to sign"
      </label>
      if @draft.authority.is_on() {
        <label>
          "Signs as"
          <select value={edit @draft.authority.office} required>
            <option value="">"Choose an office"</option>
            for office in Office.all { <option value={office.name}>{office.label}</option> }
          </select>
        </label>
        <label>
          "In the department"
          <select value={edit @draft.authority.department_id} required>
            <option value="">
              if choices.is_empty() { "Add a department first" } else { "Choose a department" }
            </option>
            for department in choices { <option value={department.id}>{department.name}</option> }
          </select>
        </label>
      }
      <FormButtons on.cancel={on.close()}/>
    </form>
  </FormDialog>
}
