# Who Can Sign Together

A signing planner for a coffee exporter. Enter a contract's amount and a date, and it lists the smallest groups who can sign, or else the next day when someone can. A calendar shows the amounts that nobody could sign for. Managers enter their own absences, and see the gaps that each would leave before they save it. The company secretary keeps the rules, people's authority and the stand-ins, and each such change goes in a history.

NOTES.md has the rules, and the questions that the brief left open.

## Starting it
This needs Node 22.15 or later.

    ADMIN_EMAIL=you@example.com ADMIN_PASSWORD=a-long-password stet run --watch

Open http://127.0.0.1:8081 and sign in with those details, as the secretary. The first screen says what to set up. Everyone else comes by invitation, and `stet run` prints the mail in place of sending it. A secretary can make someone else one too, and either can then remove the other.

To check a change, run `stet prove --thorough` and `stet test --thorough --scripts`.

## What's proved
Of the planner, in src/planning/, for any rules, people, absences and stand-ins that it's given:
- Each group that it lists meets a rule whose band has the amount, to the cent, with the offices and departments that the rule asks for.
- No person fills two places in a group, even as a stand-in, and nor does one person's authority.
- Nobody is listed while they're away. A stand-in is only listed during their appointment, while their colleague is away.
- It lists some group whenever a valid one exists.
- The gaps that it works out for a single day are exactly the amounts with no valid group.

Of every mutation on the server:
- People change only their own absences.
- Only a secretary changes the rules, authority, departments or stand-ins.
- Each of those changes adds to the history, and no entry is ever edited or removed.

Only one function can read the note on an absence, and it gives that only to its writer or a secretary.

## What's checked on every change
Nobody who has left has authority or is a stand-in, a stand-in's colleague has authority, a department that's in use exists, and people change only their own notes.

## What's only tested
- That the list has every group that needs all of its members and no other, with the smallest first. It's compared with a slow model on generated companies.
- Joining days into the calendar's runs, the signatures shown for each band, and that the next possible day is the earliest. These are compared with each day's groups.
- Passing the saved rows to the planner, putting names on its answers, reading typed amounts, the wording of the history, and Ethiopian dates.
- Signing in, who may become a secretary, and that no reply gives away a note or an email address.
- The whole page, and what happens with races, stale screens, lost replies and a restart.

## Finding your way
- src/planning/ works out who can sign, from plain values. Read company, search, groups and coverage, in that order.
- src/state.stet has the saved data and its rules, and src/access.stet says who may see what. The rest of src/ exports what the screens call.
- share/ has the amounts, dates and signing rules that both sides use, and site/ is the page.

The planner tries every combination of up to three signers, which suits tens of signers and not hundreds. test/large_company.py runs it with 40.

The page uses Stet's look, data tables, dialogs, menus, toasts, tooltips, avatars and icons. It leaves the combobox, since its lists of people and departments are short enough for a plain select, and tabs, since each screen has an address. The month is a grid of links and not a data table, since it has no rows to sort or search.

## Putting it online
Stet's pages are experimental, and `stet doc KNOWN.pages` lists their known bugs.

For a hosting service, run `stet release --verify --target x86_64-linux-gnu` and then `stet deploy docker`, which adds a Dockerfile and out/backup. Ship everything in out/, and give it these settings. `stet doc DEPLOY BACKUPS` has the rest.
- HOST=0.0.0.0 serves other machines, and PORT is 8080 by default. HOSTS lists the names that people call it by, separated by commas, such as notes.example.com or a router's nas.lan or nas.fritz.box. The server refuses any other, apart from an address or a local name such as localhost.
- STET_BEHIND_PROXY=https says that a proxy in front of it handles TLS. With no proxy, as on a local network, set it to `none`. Passwords and cookies then travel unencrypted.
- DATA is the folder that it saves in, which has to be on a disk that lasts. After the first start, set DATA_THERE=1, so that it won't start empty if that disk is missing. Back it up with `out/backup --from FOLDER --to NEW_FOLDER`, and never with cp.
- ADMIN_EMAIL and ADMIN_PASSWORD add the secretary. Use an address that's yours, since its mail can reset the password. If no secretary can sign in, a new address adds another.
- SMTP is the mail relay's HOST:PORT, and SMTP_LOGIN is user:password@HOST if it needs a login. MAIL_FROM is the sender's address, and SITE_URL is where a mail's links lead.
