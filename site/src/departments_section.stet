// The list of departments, which the secretary keeps.
import ../../src/account
import ../../src/departments
import ./layout { Shell }

view DepartmentsSection() at "/" in Shell {
  live me = await Server.account.me()
  live all = await Server.departments.list()

  <section class="departments">
    <h2>"Departments"</h2>
    <ul class="list">
      for department in @all { <li><p>{department.name}</p></li> }
    </ul>
    if @me.is_secretary { <NewDepartmentForm/> }
  </section>
}

view NewDepartmentForm() {
  <form
    class="row"
    on.submit={
      _ = await Server.departments.add(form)
      form.reset()
    }
  >
    <div>
      <input name="name" aria-label="New department" placeholder="New department" required/>
    </div>
    <button>"Add department"</button>
  </form>
}
