// The parts of the People screen that are about accounts. Only the secretary is shown them.
import icons { Icon }
import widgets/dialog
import widgets/menus { Menu, MenuItem }
import widgets/toasts
import ../../src/people { Account }
import ./layout { Field }
import ./parts { FormButtons, FormDialog }

pub view InviteButton() {
  var is_open = false

  <button class="primary" on.click={@is_open = true}>
    <Icon name={icons.plus}/>"Invite someone"
  </button>
  if @is_open {
    <FormDialog title="New colleague" on.close={@is_open = false}>
      <form
        on.submit={
          await Server.people.invite(form)
          @is_open = false
          toasts.show("The invitation is on its way.", kind: :success)
        }
      >
        <Field label="Their name" name="name" required autocomplete="off"/>
        <Field label="Their email" name="email" type="email" required autocomplete="off"/>
        <p class="muted">
          "They'll get a link to choose a password. They can't sign until you give them authority."
        </p>
        <FormButtons accept="Invite" on.cancel={@is_open = false}/>
      </form>
    </FormDialog>
  }
}

pub fn account_summary(account: Account) -> Text {
  var summary = copy account.email
  if account.role is :secretary { summary.add(" · Secretary") }
  if account.is_invited { summary.add(" · Invited") }
  summary
}

pub view AccountMenu(account: Account) {
  if not account.may_change { return }

  <Menu class="ghost icon" aria-label="{account.name}'s account">
    view label() { <Icon name={icons.ellipsis}/> }
    if account.is_disabled {
      <MenuItem on.click={await Server.people.set_disabled(account.id, false)}>
        "Let them back in"
      </MenuItem>
    } else if account.is_invited {
      <MenuItem on.click={await invite_again(account)}>"Send the invitation again"</MenuItem>
      <MenuItem on.click={withdraw(account)}>"Withdraw the invitation"</MenuItem>
    } else {
      if account.role is :secretary {
        <MenuItem on.click={await Server.people.set_role(account.id, :member)}>
          "Remove as secretary"
        </MenuItem>
      } else {
        <MenuItem on.click={make_secretary(account)}>"Make a secretary"</MenuItem>
      }
      <MenuItem on.click={mark_as_left(account)}>"Mark as having left"</MenuItem>
    }
  </Menu>
}

const loses_authority = "They lose their authority and their stand-in appointments at once."

fn invite_again(account: Account) {
  await Server.people.invite(account.name, account.email)
  toasts.show("A new link is on its way.", kind: :success)
}

action withdraw(account: Account) {
  skip if running

  if await dialog.confirm(
    "Withdraw {account.name}'s invitation?",
    loses_authority,
    accept: "Withdraw",
    is_destructive: true,
  ) {
    await Server.people.withdraw(account.id)
  }
}

action make_secretary(account: Account) {
  skip if running

  detail = "They'll be able to change who has authority, and to remove you as secretary."
  if await dialog.confirm("Make {account.name} a secretary?", detail, accept: "Make them one") {
    await Server.people.set_role(account.id, :secretary)
  }
}

action mark_as_left(account: Account) {
  skip if running

  loses_role = if account.role is :secretary { ", and stop being a secretary" } else { "" }
  if await dialog.confirm(
    "Has {account.name} left?",
    "{loses_authority} They can no longer sign in{loses_role}.",
    accept: "They've left",
    is_destructive: true,
  ) {
    await Server.people.set_disabled(account.id, true)
  }
}
