// Everyone in the company, and their authority. The secretary also looks after accounts here.
import editing { Draft }
import fields
import extra/data_table { column }
import ../../share/policy { Office }
import ../../src/account
import ../../src/departments
import ../../src/directory { Colleague }
import ../../src/people { Account }
import ./account_controls { AccountMenu, InviteButton, account_summary }
import ./departments_section { DepartmentsSection }
import ./layout { Field, Heading, Shell }
import ./parts { EditButton, FormButtons, FormDialog, Nameplate }
import ./tables { SearchableTable, worded_by }

// `account` is blank for anyone but a secretary.
data Row { person: Colleague, account: Text, office: Text }

Row is fields.Fields

view PeopleScreen() at "/people" in Shell {
  live me = await Server.account.me()
  live everyone = await Server.directory.list()
  live all_departments = await Server.departments.list()

  <Heading title="People" summary="Who has authority to sign, and for which department.">
    if @me.is_secretary { <InviteButton/> }
  </Heading>
  if @me.is_secretary {
    <SecretaryTable everyone={@everyone} all_departments={@all_departments}/>
  } else {
    <PeopleTable everyone={@everyone}/>
  }
  <DepartmentsSection all={@all_departments} may_change={@me.is_secretary}/>
}

// Only a secretary may ask for the accounts.
view SecretaryTable(everyone: [Colleague], all_departments: [departments.Department]) {
  live accounts = Server.people.list()

  <PeopleTable
    everyone={everyone}
    accounts={@accounts else []}
    all_departments={all_departments}
    may_change={true}
  />
}

view PeopleTable(
  everyone: [Colleague],
  accounts: [Account] = [],
  all_departments: [departments.Department] = [],
  may_change: Bool = false,
) {
  live rows = everyone.map(person => row_of(person, account_of(person, accounts)))
  live columns = [
    column("person.details.name", "Name", also_shows: ["account"]),
    worded_by(column("person.office", "Office"), "office"),
    column("person.department", "Department"),
    data_table.actions_column("Actions", width: 104),
  ].filter(it => may_change or not it.is_actions)

  <SearchableTable rows={@rows} id_of={row => row.person.id} columns={@columns} label="People">
    view cell(row, field) {
      person = row.person

      match field {
        "person.details.name" => <Nameplate name={person.details.name}>{row.account}</Nameplate>
        "person.office" if person.has_left => <span class="badge">{row.office}</span>
        "person.office" if person.office.is_empty() => <span class="muted">{row.office}</span>
        "person.office" => "{row.office}"
        "person.department" => "{person.department}"
        else => <PersonActions
          person={person}
          account={account_of(person, accounts)}
          choices={all_departments}
        />
      }
    }
  </SearchableTable>
}

fn account_of(person: Colleague, accounts: [Account]) -> Account? {
  accounts.first_where(it => it.id == person.id)
}

fn row_of(person: Colleague, account: Account?) -> Row {
  no_office = if person.has_left { "Has left" } else { "No authority" }
  Row {
    person,
    account: account.map(it => account_summary(it)) else "",
    office: if person.office.is_empty() { no_office } else { person.office },
  }
}

view PersonActions(person: Colleague, account: Account?, choices: [departments.Department]) {
  var is_editing = false

  <div class="actions">
    if not person.has_left {
      <EditButton subject={person.details.name} on.click={@is_editing = true}/>
    }
    if account is some(known) { <AccountMenu account={known}/> }
  </div>
  if @is_editing {
    <PersonEditor person={person} choices={choices} on.close={@is_editing = false}/>
  }
}

view PersonEditor(person: Colleague, choices: [departments.Department], on.close) {
  var draft = Draft.of(person.details)

  <FormDialog title="Name and authority" on.close={on.close()}>
    <form
      edits={edit @draft}
      key={person.id}
      on.submit={
        await Server.directory.update(person.id, form)
        on.close()
      }
    >
      <Field label="Full name" value={edit @draft.name} required/>
      <label>
        <input type="checkbox" role="switch" checked={edit @draft.authority}/>
        "Has authority to sign"
      </label>
      if @draft.authority.is_on() {
        <label>
          "Signs as"
          <select value={edit @draft.authority.office} required>
            <option value="">"Choose an office"</option>
            for office in Office.all { <option value={office.name}>{office.label}</option> }
          </select>
        </label>
        <label>
          "In the department"
          <select value={edit @draft.authority.department_id} required>
            <option value="">
              if choices.is_empty() { "Add a department first" } else { "Choose a department" }
            </option>
            for department in choices { <option value={department.id}>{department.name}</option> }
          </select>
        </label>
      }
      <FormButtons on.cancel={on.close()}/>
    </form>
  </FormDialog>
}
