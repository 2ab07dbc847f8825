// The groups that can sign, or else why there are none.
import icons { Icon }
import time { Date }
import ../../share/days
import ../../src/planner { Answer, GroupsOfSize, ShownGroup }
import ./parts { Nameplate }

pub view AnswerSection(answer: Answer, day: Date, on.move: Date, on.more) {
  live question = "{answer.amount.label()} on {days.label(day)}"

  <div class="stack answer">
    if answer.by_size.first() is some(smallest) {
      <h2 class="verdict" aria-live="polite">
        <Icon name={icons.circle_check} class="success"/>
        "{signatures(smallest.size)} will do for {@question}"
      </h2>
      for i, groups in answer.by_size key groups.size {
        <GroupCards groups={groups} is_smallest={i == 0} on.more={on.more()}/>
      }
    } else {
      <div class="stack refusal">
        <h2 class="verdict" aria-live="polite">
          <Icon name={icons.ban} class="danger"/>"Nobody can sign for {@question}"
        </h2>
        <Reason answer={answer} on.move={on.move(value)}/>
      </div>
    }
  </div>
}

pub fn signatures(count: Int) -> Text { count.with_noun("signature", "signatures") }

view Reason(answer: Answer, on.move: Date) {
  if answer.rules.is_empty() {
    <p>"No signing rule covers this amount."</p>
    return
  }

  choices = answer.rules.map(rule => "{rule[..1].lower_ascii()}{rule[1..]}")

  <p>"It takes {choices.join(", or else ")}."</p>
  if answer.next_chance is some(chance) {
    <div>
      <button class="primary" on.click={on.move(chance)}>
        "Next possible on {days.label(chance)}"<Icon name={icons.arrow_right}/>
      </button>
    </div>
  } else {
    <p>"No later day would work either, as things stand."</p>
  }
}

view GroupCards(groups: GroupsOfSize, is_smallest: Bool, on.more) {
  live kind = if is_smallest { "smallest" } else { "larger" }

  <h3>
    {groups.count.with_noun("{@kind} group", "{@kind} groups")}
    if not is_smallest { " of {groups.size}, also valid" }
  </h3>
  <ul class="groups" class.smallest={is_smallest}>
    for i, group in groups.groups key i { <GroupCard group={group}/> }
  </ul>
  if groups.groups.size < groups.count {
    <div><button on.click={on.more()}>"Show more groups of {groups.size}"</button></div>
  }
}

view GroupCard(group: ShownGroup) {
  <li class="card">
    for i, signature in group.signatures key i {
      <Nameplate name={signature.name}>
        if signature.in_place_of is some(colleague) { <em>"For {colleague}, as "</em> }
        {signature.title}
      </Nameplate>
    }
    <p class="rule">{group.rule}</p>
  </li>
}
