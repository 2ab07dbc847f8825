// The list of departments, which the secretary keeps.
import ../../src/departments { Department }

pub view DepartmentsSection(all: [Department], may_change: Bool) {
  <section class="departments">
    <h2>"Departments"</h2>
    <ul class="list">
      for department in all { <li><p>{department.name}</p></li> }
    </ul>
    if may_change { <NewDepartmentForm/> }
  </section>
}

view NewDepartmentForm() {
  <form
    class="row"
    on.submit={
      _ = await Server.departments.add(form)
      form.reset()
    }
  >
    <div>
      <input name="name" aria-label="New department" placeholder="New department" required/>
    </div>
    <button>"Add department"</button>
  </form>
}
