// The signing rules, with a warning of any amounts that they leave out.
import calls
import icons { Icon }
import extra/data_table { column }
import ../../src/account
import ../../src/signing_rules { ListedRule }
import ./layout { Heading, Shell }
import ./parts { EditButton, RemoveButton, StandingGaps, confirm_removal }
import ./rule_forms { NewRuleDialog, RuleEditor }

view RulesScreen() at "/rules" in Shell {
  live me = await Server.account.me()
  live book = await Server.signing_rules.list()
  live columns = [
    column("amounts", "Contract amount", has_data: false),
    column("signers", "Signed by", sortable: false, cell_class: "wrap"),
    data_table.actions_column("Actions", width: 104),
  ].filter(it => @me.is_secretary or not it.is_actions)
  live table = data_table.table(@book.rules, it => it.saved.id, @columns)
  var is_adding = false

  <Heading
    title="Signing rules"
    summary="Both ends of a band are included. Where bands overlap, any one rule is enough."
  >
    if @me.is_secretary {
      <button class="primary" on.click={@is_adding = true}>
        <Icon name={icons.plus}/>"Add a rule"
      </button>
    }
  </Heading>
  if not @book.rules.is_empty() { <StandingGaps gaps={@book.gaps}/> }
  <data_table.Table
    table={@table}
    label="Signing rules"
    empty="There are no rules yet, so nobody can sign anything."
  >
    view cell(listed, field) {
      match field {
        "amounts" => <strong class="number">{listed.saved.rule.band.label()}</strong>
        "signers" => {
          {listed.signers}
          if not listed.can_be_met {
            " " <span class="badge danger">"Too few people have this authority"</span>
          }
        }
        else => <RuleActions listed={listed}/>
      }
    }
  </data_table.Table>
  if @table.page_count > 1 { <data_table.Footer table={@table}/> }
  if @is_adding { <NewRuleDialog on.close={@is_adding = false}/> }
}

view RuleActions(listed: ListedRule) {
  live decision = calls.deciding_on(listed.saved)
  live subject = "{listed.saved.rule.band.label()}: {listed.signers}"
  var is_editing = false

  <div class="actions">
    <EditButton subject={@subject} on.click={@is_editing = true}/>
    <RemoveButton
      subject={@subject}
      on.click={
        if await confirm_removal("Remove this rule?", @subject) {
          await Server.signing_rules.remove(@decision.seen)
        }
      }
    />
  </div>
  if @is_editing {
    <RuleEditor saved={listed.saved} on.close={@is_editing = false}/>
  }
}
