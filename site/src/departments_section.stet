// The list of departments, which the secretary keeps.
import calls
import editing { Draft }
import ../../src/departments { Department }
import ./layout { Field }
import ./parts { EditButton, FormButtons, FormDialog, RemoveButton, confirm_removal }

pub view DepartmentsSection(all: [Department], may_change: Bool) {
  <section class="departments">
    <h2>"Departments"</h2>
    <ul class="list">
      for department in all {
        <DepartmentRow department={department} may_change={may_change}/>
      }
    </ul>
    if may_change { <NewDepartmentForm/> }
  </section>
}

view DepartmentRow(department: Department, may_change: Bool) {
  live decision = calls.deciding_on(department)
  var is_editing = false

  <li>
    <p>{department.name}</p>
    if may_change {
      <div class="actions">
        <EditButton subject={department.name} on.click={@is_editing = true}/>
        <RemoveButton
          subject={department.name}
          on.click={
            if await confirm_removal("Remove {department.name}?") {
              await Server.departments.remove(@decision.seen)
            }
          }
        />
      </div>
    }
    if @is_editing {
      <DepartmentEditor department={department} on.close={@is_editing = false}/>
    }
  </li>
}

view DepartmentEditor(department: Department, on.close) {
  var draft = Draft.of(department.name)

  <FormDialog title="Rename a department" on.close={on.close()}>
    <form
      edits={edit @draft}
      key={department.id}
      on.submit={
        await Server.departments.rename(department.id, form)
        on.close()
      }
    >
      <Field label="New name" value={edit @draft} required/>
      <FormButtons on.cancel={on.close()}/>
    </form>
  </FormDialog>
}

view NewDepartmentForm() {
  <form
    class="row"
    on.submit={
      _ = await Server.departments.add(form)
      form.reset()
    }
  >
    <div>
      <input name="name" aria-label="New department" placeholder="New department" required/>
    </div>
    <button>"Add department"</button>
  </form>
}
