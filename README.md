# Who Can Sign Together

A signing planner for a coffee exporter. Enter a contract's amount and a date, and it lists the smallest groups who can sign, or else the next day when someone can. A calendar shows the amounts that nobody could sign for. Managers enter their own absences, and see the gaps that each would leave before they save it. The company secretary keeps the rules, people's authority and the stand-ins, and each such change goes in a history.

Anyone can keep a contract that's to be signed, with its amount and days. It's shown as stranded as soon as nobody could sign it on any day that it has left, and the preview of an absence names those that it would strand. The secretary can then ask which stand-in would save it, and appoint one for the day. That appointment goes when a secretary removes the contract, unless its day has passed or another contract needs it.

The history shows the name that each entry's author had at the time, and today's too if that's different. Entries that were saved before it kept those names show today's name alone, so renaming their author changes who they seem to be by.

NOTES.md has the rules.

## Starting it
This needs Node 22.15 or later.

    ADMIN_EMAIL=you@example.com ADMIN_PASSWORD=a-long-password stet run --watch

Open http://127.0.0.1:8081 and sign in with those details, as the secretary. The first screen says what to set up. Everyone else comes by invitation, and `stet run` prints the mail in place of sending it. A secretary can make someone else one too, and either can then remove the other.

To check a change, run `stet prove --thorough` and `stet test --thorough --scripts`.

## What's proved
The proofs take the word of Stet's libraries for storing rows and for who is calling, and say nothing of a call that panics or runs out of memory.

**Of the search,** in src/planning/, for any rules, people, absences and stand-ins:
- Each group that it lists meets a rule whose band has the amount, to the cent, with the offices and departments that the rule asks for.
- No person fills two places in a group, even as a stand-in, and nor does one person's authority.
- Nobody is listed while they're away. A stand-in is only listed during their appointment, while their colleague is away.
- It lists every set of people who can sign and can't spare anyone, and no other. Each comes once, in a way with the fewest stand-ins, and the fewest people come first.

A person here is an account, so someone who is given two accounts, under different names or in older data, counts as two people. Putting names on those groups, counting them and cutting a long list short are only tested.

**Of what the server works out from the saved rows,** up to the value that each query returns:
- The calendar has every day of its month. It shows an amount as a gap, either on the day or above the days, exactly when no group could sign for it on that day. Its list of runs agrees with its days.
- The gaps ahead are exactly the amounts and days, in the next three months, that could be signed for with everyone in but can't be as things stand.
- The preview of an absence shows exactly the amounts and days that it would add to the gaps, given all the other absences but the one that it replaces. So does each of a person's saved absences.
- The planner says that nobody can sign exactly when that's so, and then gives the earliest later day when someone can, if there is one. For each band of amounts, it gives the fewest signatures that would do.
- Every contract is listed, with its saved title, amount and days. It's stranded exactly when it has days left and no group could sign it on any of them, and overdue exactly when it has none. The earliest day, the next possible day and whether a rule covers its amount are each right.
- The preview of an absence names exactly the contracts that could be signed given all the other absences, and couldn't with this one too.
- Only a stranded contract has offers. Each would let a group sign it on a day left, all are for the earliest day that has any, and none for that day is left out, among everyone who hasn't left.
- Each entry that the history lists is shown under the name that was saved with it, if it has one, and with today's name just when that's different.

Which day is today, that the history lists every entry, the order of contracts and of offers, the names on them, that none comes twice, and that neighboring days with the same gaps make one run, are only tested.

**Of every mutation,** including any that's added later:
- People change only their own absences.
- No absence is added on days that are over, or moved there, unless it's being cut short or was over already.
- Only its owner or a secretary changes or removes a contract. Its owner is whoever added it and never changes, and its last day is never set to one that has passed.
- Only a secretary changes the rules, authority, departments or stand-ins.
- Nobody is given a name that someone else has, whether by an invitation, a renaming or ADMIN_EMAIL. Two people who shared one in older data may keep it. Which spellings count as the same name is only tested.
- Each rule, authority, department and appointment that changes gets a new entry in the history that's about it. So does each person who is renamed, leaves or comes back. An entry has the caller, the name that they had just before the change, and its time, and is never edited or removed. Its wording is only tested.
- Only one function can change an account's role, and it adds an entry about that account whenever it does. ADMIN_EMAIL can also add a new account as a secretary.

An invitation only succeeds if the account at that address has the name that was typed.

Choosing an offer only succeeds if the contract was stranded, and a group can then sign it on the chosen day, which is one of its days left. It makes no appointment but the chosen one, for that day alone and for that contract. That a good choice is accepted is only tested.

Removing a contract never strands another, and never removes or changes an appointment that wasn't for it. Its own appointments for today or later all go, exactly when a secretary removes it and no other contract would be stranded without them. The rest stay. That a removal is accepted, its message, and which contract the Stand-ins screen shows are only tested.

**No mutation can break these,** if the rows met them before it. The server checks that they do when a build with new invariants first starts, and won't start otherwise.
- A person's absences never overlap.
- Nobody who has left has authority or is a stand-in, a stand-in's colleague has authority, and a department that's in use exists.
- A note goes when its absence does, and only its writer changes it.

Only one function can look inside a saved note. It never fails, and gives a blank to anyone but the writer or a secretary. That no reply depends on a note in some other way, as by a copy made while it's being saved, is only tested. A note that's been removed can still be in the server's files and backups.

## What's checked on every change
Only a secretary gives or takes a role, and each change of role goes in the history, apart from the first secretary's. Nobody leaves or comes back as a secretary. The rules above about mutations are also checked as each one runs.

## What's only tested
- That a valid change is accepted, and saved as it was asked for. src/model.tests makes generated changes on the running server, with a restart, and compares the planner, the calendar, the gaps ahead, the contracts, their removal, the offers and the previews with a slow model. That covers names, titles, whom each person signs for, counts, who is away, and the replies' trip as JSON.
- That the history has no entry for a change that changed nothing, and that two departments can't have the same name.
- That a name that's free is accepted, which name ADMIN_EMAIL gives, that data with two people of one name still opens, that an entry with no saved name shows today's, and that an appointment from before they had contracts is for none. test/earlier_data.py starts the built server on such data.
- That an appointment made by hand is for no contract, and that editing a contract leaves its appointments.
- That only a secretary sees offers, that a contract's title and days are within their limits, that a leaver's contracts stay, and that contracts themselves make no entry in the history and no mail.
- Reading typed amounts, the wording of rules and of the history, and Ethiopian dates.
- Signing in, adding a secretary by ADMIN_EMAIL, that someone who has left is kept out, and that no reply gives away an email address.
- The whole page, which includes picking out the contracts for the first screen and the calendar, and what happens with races, stale screens, lost replies and a restart.

## Finding your way
- src/planning/ works out who can sign, from plain values. Read company, search, groups and coverage, in that order, and then deadlines and cover for the contracts.
- src/state.stet has the saved data and its rules, and src/access.stet says who may see what. The rest of src/ exports what the screens call.
- src/proofs/ and src/planning/proofs/ have the lemmas, which never run.
- share/ has the amounts, dates and signing rules that both sides use, and site/ is the page.

The planner tries every combination of up to three signers, which suits up to 99 signers. Where a rule takes any three of them, an answer takes about 0.1 s for 40 and 2.5 s for 99, and as long again for each such rule. From about 110, or past 10 s, it gives an error in place of an answer. test/large_company.py runs it with 99.

With 30 people, 200 stranded contracts and 1,450 absences, the server answers each screen that shows contracts in under 0.05 s in test/many_contracts.py, which fails if one takes a second. Removing a contract whose stand-in 200 more contracts need is as quick. Rules for three that can't be met, though enough departments are in, cost more: with two of those it took up to 0.3 s.

The page uses Stet's look, data tables, dialogs, menus, toasts, tooltips, avatars and icons. It leaves the combobox, since its lists of people and departments are short enough for a plain select, and tabs, since each screen has an address. The month is a grid of links and not a data table, since it has no rows to sort or search. The contracts on other screens than their own, and the offers, are plain lists, since they have one order.

## Putting it online
Stet's pages are experimental, and `stet doc KNOWN.pages` lists their known bugs.

For a hosting service, run `stet release --verify --target x86_64-linux-gnu` and then `stet deploy docker`, which adds a Dockerfile and out/backup. Ship everything in out/, and give it these settings. `stet doc DEPLOY BACKUPS` has the rest.
- HOST=0.0.0.0 serves other machines, and PORT is 8080 by default. HOSTS lists the names that people call it by, separated by commas, such as notes.example.com or a router's nas.lan or nas.fritz.box. The server refuses any other, apart from an address or a local name such as localhost.
- STET_BEHIND_PROXY=https says that a proxy in front of it handles TLS. With no proxy, as on a local network, set it to `none`. Passwords and cookies then travel unencrypted.
- DATA is the folder that it saves in, which has to be on a disk that lasts. After the first start, set DATA_THERE=1, so that it won't start empty if that disk is missing. Back it up with `out/backup --from FOLDER --to NEW_FOLDER`, and never with cp.
- ADMIN_EMAIL and ADMIN_PASSWORD add the secretary. Use an address that's yours, since its mail can reset the password. If no secretary can sign in, a new address adds another.
- SMTP is the mail relay's HOST:PORT, and SMTP_LOGIN is user:password@HOST if it needs a login. MAIL_FROM is the sender's address, and SITE_URL is where a mail's links lead.
