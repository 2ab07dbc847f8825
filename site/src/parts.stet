// Small views that several screens use.
import avatar { Avatar }
import icons { Icon }
import widgets/dialog
import ../../share/money { Band }
import ../../src/planning/coverage { Shortfall }

// Its children are the small print under the name.
pub view Nameplate(name: Str, children: view()) {
  <div class="nameplate">
    <Avatar name={name}/>
    <div><span class="name">{name}</span><small>children()</small></div>
  </div>
}

// A click outside doesn't close it, since that would lose what has been typed.
pub view FormDialog(title: Str, on.close, children: view()) {
  <dialog.AlertDialog class="form-dialog" aria-label={title} on.close={on.close()}>
    <h2>{title}</h2>
    children()
  </dialog.AlertDialog>
}

pub view FormButtons(accept: Str = "Save", on.cancel) {
  <footer>
    <button class="primary">{accept}</button>
    <button type="button" on.click={on.cancel()}>"Cancel"</button>
  </footer>
}

pub view EditButton(subject: Str, ...button) {
  <button class="ghost icon" aria-label="Edit {subject}" data-tip="Edit" ...>
    <Icon name={icons.pencil}/>
  </button>
}

pub view RemoveButton(subject: Str, ...button) {
  <button class="ghost icon" aria-label="Remove {subject}" data-tip="Remove" ...>
    <Icon name={icons.trash_2}/>
  </button>
}

pub fn confirm_removal(question: Str, detail: Str = "") -> Bool {
  await dialog.confirm(question, detail, accept: "Remove", is_destructive: true)
}

// Warns of the amounts that no absence is to blame for.
pub view StandingGaps(gaps: [Band]) {
  if gaps.is_empty() { return }
  <div class="alert warning standing-gaps">
    <Icon name={icons.triangle_alert}/>
    <div>
      <p>"Even with everyone in, nobody could sign for:"</p>
      for gap in gaps key gap.low() { <strong>{gap.label()}</strong> }
    </div>
  </div>
}

pub view ShortfallList(shortfalls: [Shortfall]) {
  <ul class="shortfalls">
    for i, shortfall in shortfalls key i {
      <li>
        <a href="/?day={shortfall.period.first}">{shortfall.period.label()}</a>
        <strong>{shortfall.bands.map(band => band.label()).join("; ")}</strong>
      </li>
    }
  </ul>
}
