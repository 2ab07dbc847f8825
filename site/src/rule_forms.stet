// The forms that add a signing rule and change one.
import editing { Draft }
import icons { Icon }
import ../../share/policy { Office, Place, Rule, max_places }
import ../../src/departments { Department }
import ../../src/signing_rules { SavedRule }
import ./layout { Field }
import ./parts { FormButtons, FormDialog }

const any_manager = Place { office: :manager }

pub view NewRuleDialog(on.close) {
  var draft = Draft<Rule>.blank().preset((edit new) => new.places.push(Draft.of(any_manager)))

  <FormDialog title="New rule" on.close={on.close()}>
    <form
      edits={edit @draft}
      key={1}
      on.submit={
        await Server.signing_rules.add(form)
        on.close()
      }
    >
      <RuleFields rule={edit @draft}/>
      <FormButtons on.cancel={on.close()}/>
    </form>
  </FormDialog>
}

pub view RuleEditor(saved: SavedRule, on.close) {
  var draft = Draft.of(saved.rule)

  <FormDialog title="Change a rule" on.close={on.close()}>
    <form
      edits={edit @draft}
      key={saved.id}
      on.submit={
        await Server.signing_rules.update(saved.id, form)
        on.close()
      }
    >
      <RuleFields rule={edit @draft}/>
      <FormButtons on.cancel={on.close()}/>
    </form>
  </FormDialog>
}

view RuleFields(edit rule: Draft<Rule>) {
  live all_departments = Server.departments.list()

  <div class="pair">
    <Field
      label="Lowest amount ($)"
      value={edit @rule.band.from}
      inputmode="decimal"
      placeholder="Such as 0.01"
      required
    />
    <Field
      label="Highest amount ($)"
      value={edit @rule.band.to}
      inputmode="decimal"
      placeholder="No limit"
    />
  </div>
  if @all_departments is some(choices) {
    for i, _ in @rule.places key i {
      <PlaceFields number={i + 1} place={edit @rule.places[i]} choices={choices}/>
    }
  }
  <div class="row">
    <button
      type="button"
      class="small"
      disabled={@rule.places.size >= max_places}
      on.click={@rule.places.push(Draft.of(any_manager))}
    >
      <Icon name={icons.plus}/>"One more signer"
    </button>
    <button
      type="button"
      class="small"
      disabled={@rule.places.size <= 1}
      on.click={_ = @rule.places.pop()}
    >
      <Icon name={icons.minus}/>"One fewer"
    </button>
  </div>
  if @rule.places.size > 1 {
    <label>
      <input type="checkbox" checked={edit @rule.different_departments}/>
      "Each from a different department"
    </label>
  }
}

view PlaceFields(number: Int, edit place: Draft<Place>, choices: [Department]) {
  <div class="pair">
    <label>
      "Signer {number}"
      <select value={edit @place.office}>
        for office in Office.all { <option value={office.name}>{office.label}</option> }
        <option value="">"Director or manager"</option>
      </select>
    </label>
    <label>
      "Signer {number}'s department"
      <select value={edit @place.department_id}>
        <option value="">"Any department"</option>
        for department in choices { <option value={department.id}>{department.name}</option> }
      </select>
    </label>
  </div>
}
