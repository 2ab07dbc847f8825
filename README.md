# Who Can Sign Together

This is a signing planner for a coffee exporter, whose contracts need different signers depending on the amount. You enter an amount and a date, and it lists the smallest groups who can sign, or else the next day when someone can. A calendar shows the amounts that nobody could sign for.

The company secretary keeps the signing rules, people's authority and the stand-ins, and each such change goes in a history. Managers enter their own absences, and see the gaps that each would leave before they save it.

Anyone can also keep a contract that's waiting to be signed, with its amount and days. It's shown as *stranded* as soon as nobody could sign it on any day that it has left. The secretary can then ask for *offers*, which are the stand-ins who would save it, and appoint one for the day. An appointment that outlasts its contract is *left over* once no other contract needs it, and the secretary's first screen lists it.

[NOTES.md](NOTES.md) has the rules in full.

## Trying it
You need Stet, and Node 22.15 or later. Start an empty server from the project's folder:

    ADMIN_EMAIL=you@example.com ADMIN_PASSWORD=a-long-password stet run --watch

Open http://127.0.0.1:8081 and sign in with those details. You're now the secretary. In this example you'll also be the director, since people can only enter their own absences.

1. On **People**, add the departments Board, Export and Finance. Then invite Dawit at dawit@example.com, and Hana at hana@example.com. The server prints their mail in place of sending it, and they don't have to accept.
2. Edit each person, and turn on "Has authority to sign". Make Dawit a manager in Finance, and Hana a manager in Export. Rename "Company secretary" to Almaz, and make her a director in Board.
3. On **Rules**, add a rule from 0.01 to 50,000. Press "One more signer", so that it has two managers, and tick "Each from a different department".
4. Add a second rule from 50,000.01, with no highest amount. Make its first signer a director, and press "One more signer" to add a manager.
5. On **Signers**, enter 60,000. It says that 2 signatures will do, and lists two groups: Almaz with Dawit, and Almaz with Hana. Enter 50,000, and the only group is Dawit with Hana.
6. On **Absences**, add an absence whose first and last days are both today, which here means today in Addis Ababa.
7. On **Calendar**, today is now red, and says that nobody can sign for "$50,000.01 and above".

Everyone else joins by invitation too. A secretary can make someone else a secretary, and either can then remove the other.

## What's proved
The proofs are about the server, and not the page. They trust Stet's libraries to store rows and to say who is calling, and they say nothing of a call that panics or runs out of memory. Where they stop, "What's only tested" takes over.

### Who can sign
These hold for any rules, people, absences and stand-ins.
- Each group that the search finds meets a rule whose band has the amount, to the cent, with the offices and departments that the rule asks for.
- No person fills two places in a group, even as a stand-in, and nor does one person's authority.
- Nobody is in a group while they're away. A stand-in is in one only during their appointment, while their colleague is away.
- The search finds every set of people who can sign and can't spare anyone, and no other. The smallest come first. Each comes once, signing with as few stand-ins as it can.

### What the server answers
- The planner says that nobody can sign exactly when that's so, and then gives the earliest later day when someone can, if there is one. For each band of amounts, it gives the fewest signatures that would do.
- The calendar has every day of its month. It shows an amount as a gap, on the day or above the days, exactly when no group could sign for it on that day. The list of gaps below it agrees.
- The gaps ahead are exactly the amounts and days, in the next three months, that could be signed for with everyone in but can't be as things stand.
- An absence, whether saved or being previewed, shows exactly the gaps that wouldn't be there without it. Its preview also names exactly the contracts that it would strand. When an absence is being edited, its old days are left out.
- Every contract is listed, with its saved title, amount and days. It's stranded exactly when it has days left and no group could sign it on any of them, and overdue exactly when it has none. Its earliest day, its next possible day and whether a rule covers its amount are each right.
- Only a stranded contract has offers, and each would let a group sign it on one of its days left. They're all for the earliest day that has any, and none for that day is left out, among everyone who hasn't left.
- A secretary's list of leftover stand-ins has exactly the appointments, for today or later, whose contract was removed and that no contract needs.
- An entry in the history is shown under the name that was saved with it, if it has one, and with today's name too just when that's different.
- The function that reads the note on an absence gives a blank to anyone but its writer or a secretary.

### Every change
These also cover any kind of change that's added later, and the server checks them again as each change is made.
- People change only their own absences.
- A new absence isn't over already, though it may have begun. A current or coming one can be made to end in the past only on a day that it already had.
- Only its owner or a secretary changes or removes a contract. Its owner is whoever added it and never changes, and its last day is never set to one that has passed.
- Only a secretary changes the rules, authority, departments or stand-ins.
- Nobody is given a name that someone else has, though two people who shared one in older data may keep it as it's spelled.
- No illegible name or title is saved, though one from older data may stay. That leaves out the name that ADMIN_EMAIL gives.
- Each rule, authority, department and appointment that changes gets a new entry in the history. So does each person who is renamed, leaves or comes back. An entry says who made the change, under the name that they had just before it, and when. Once it's saved, it's never edited or removed.

### Particular changes
- Making a member a secretary, or a secretary a member, adds an entry in the history. So does withdrawing a secretary's invitation, which is the only way that an account is removed.
- An invitation is for the name that was typed. It's refused if that address already has another name.
- Choosing an offer succeeds only if the contract was stranded, and can then be signed on the chosen day, which is one of its days left. It makes no appointment but the chosen one, for that day alone and for that contract.
- Removing a contract never strands another, and never removes or changes an appointment that wasn't for it.
- A removed contract's appointments for today or later all go if a secretary removes it and that would strand no other contract. Otherwise they all stay. Past appointments always stay.

### The saved data
No change can break these once they hold. The server checks them when it first starts with a build that adds to them, and won't start if one is broken.
- A person's absences never overlap.
- Nobody who has left has authority or is a stand-in.
- A stand-in's colleague has authority, and a department that's in use exists.
- A note goes when its absence does, and only its writer changes it.

## What's checked on every change, but not proved
- Only a secretary gives or takes a role.
- Each role that's given or taken goes in the history, even by ADMIN_EMAIL, apart from the first secretary's.
- Nobody leaves or comes back as a secretary.

## What's only tested
- **Saving.** A valid change is accepted, and saved as it was asked for. That includes a good choice of an offer, the removal of a contract, and a name that's free. src/model.tests makes generated changes on the running server, with a restart, and compares the planner, the calendar, the contracts, the offers, the leftover stand-ins and the previews with a slow model.
- **What the proofs start from.** The server works out which day is today, looks up people's names, and reads the amounts that are typed.
- **What's made of the proved answers.** The planner shows just the groups that the search found, with the right names and counts. Contracts, offers and leftover stand-ins come in the right order, with the right names and words, and none comes twice. A contract that a preview names has the right details. Neighboring days with the same gaps are shown together. Rules and Ethiopian dates are worded rightly.
- **Names.** Which names count as the same, and which are illegible, is tried with every letter, number, accent, space, symbol and control in Unicode. Two departments can't have the same name, and ADMIN_EMAIL gives one that's free.
- **Contracts.** A title and a run of days are within their limits. A leaver's contracts stay. Contracts make no entry in the history and no mail, and the message after a removal is right.
- **Appointments.** A repeated appointment is refused, which matters because the proof of leftover stand-ins counts two identical ones as one. One that's made by hand is for no contract, and editing a contract leaves its appointments. The Stand-ins screen shows the right contract, or that it was removed.
- **The history.** It lists every entry, in the right words, and has none for a change that changed nothing.
- **Access.** People can sign in, someone who has left is kept out, and only a secretary sees offers and leftover stand-ins. A note's writer and a secretary do get the note. No reply gives a note or an email address to anyone else.
- **Older data.** Data with two people of one name, or with illegible names and titles, still opens and can be changed. An entry with no saved name shows today's, and an appointment from before they had contracts is for none. test/earlier_data.py starts the built server on such data.
- **The page.** All of it is only tested. That includes picking out the contracts for the first screen and the calendar, each table's search, the example above, and what happens with races, stale screens, lost replies and a restart.

## Limits

### Who counts as whom
- A person is an account, and counts as a signer as soon as they're given authority, even if they're only invited. Someone who is given two accounts counts as two people, and can fill two places.
- A stand-in counts for their colleague's office and department, and not their own. So two people from one department can meet "different departments".
- Letters that look or sound alike remain different, such as a Latin A, a Cyrillic А and a full-width Ａ, or ሰ and ሠ. A name that's spelled with those can pass for another.
- A name from older data that turns text backward can pass for another too, until it's changed. The history's entries that have it stay garbled.
- Entries that were saved before the history kept authors' names show today's name alone, so renaming their author changes who they seem to be by.

### Stand-ins and absences
- A stand-in who is chosen for a contract has all of the colleague's authority for that day. They keep it until a secretary removes the appointment if the contract is removed by an owner who isn't a secretary, or while another contract needs it. Anyone can add such a contract, even the stand-in.
- Removing a stand-in by hand can strand a contract, and there's no warning.
- Nothing limits how early an absence begins.

### Accounts and privacy
- No email address can be changed, and a leaver's can't be invited again. Don't pass one on by letting the leaver back in under a new name, since their successor could then read their notes.
- If the mail relay refuses an invitation, only the server's log says so. The account stays "Invited".
- A note that has been removed can still be in the server's files and backups.

### Size and speed
- The planner tries every combination of up to three signers, which suits up to 99 signers. Where a rule takes any three of them, an answer takes about 0.1 s for 40 and 2.5 s for 99, and as long again for each such rule. From about 110 signers, or past 10 s, it gives an error in place of an answer. test/large_company.py runs it with 99.
- Large questions need memory too. With 99 signers and such a rule, 16 questions at once took up to 10.5 s each, and the server used 3 GB.
- A rule for three that can never be met, though enough departments are in, makes finding a stand-in slow. For a contract of 31 days, that took 15 s with 99 signers, 25 of them away, and the dialog is empty meanwhile. It took 0.1 s with 29 signers, 4 of them away.
- With 30 people, 200 stranded contracts and 1,450 absences, the server answers each screen that shows contracts in about 0.05 s or less. Removing a contract whose stand-in 200 more contracts need is as quick, and so is listing 50 leftover stand-ins. test/many_contracts.py fails if one of those takes a second. With two rules that can never be met, they took up to 0.3 s.

## Finding your way
To check a change, run `stet prove --thorough` and `stet test --thorough --scripts`.

- src/planning/ works out who can sign, from plain values. Read company, search, groups and coverage, in that order, and then deadlines and cover for the contracts.
- src/state.stet has the saved data, and src/state_rules.stet has the rules that every change has to pass. src/access.stet says who may see what, and src/aftermath.stet says what becomes of a removed contract's appointments. Most of the rest of src/ exports what the screens call.
- src/proofs/ and src/planning/proofs/ have the lemmas, which never run.
- share/ has the amounts, dates and signing rules that both sides use, and site/ is the page.
- Each module's tests are beside it, and src/helpers/ has the helpers that they share. The scripts in test/ run the built server.

The page uses Stet's look, data tables, dialogs, menus, toasts, tooltips, avatars and icons. It leaves the combobox, since its lists of people and departments are short enough for a plain select, and tabs, since each screen has an address. The month is a grid of links and not a data table, since it has no rows to sort or search. The contracts on other screens than their own, the offers and the leftover stand-ins are plain lists, since they have one order.

## Putting it online
Stet's pages are experimental, and `stet doc KNOWN.pages` lists their known bugs.

For a hosting service, run `stet release --verify --target x86_64-linux-gnu` and then `stet deploy docker`, which adds a Dockerfile and out/backup. Ship everything in out/, and give it these settings. `stet doc DEPLOY BACKUPS` has the rest.
- HOST=0.0.0.0 serves other machines, and PORT is 8080 by default. HOSTS lists the names that people call it by, separated by commas, such as notes.example.com or a router's nas.lan or nas.fritz.box. The server refuses any other, apart from an address or a local name such as localhost.
- STET_BEHIND_PROXY=https says that a proxy in front of it handles TLS. With no proxy, as on a local network, set it to `none`. Passwords and cookies then travel unencrypted.
- DATA is the folder that it saves in, which has to be on a disk that lasts. After the first start, set DATA_THERE=1, so that it won't start empty if that disk is missing. Back it up with `out/backup --from FOLDER --to NEW_FOLDER`, and never with cp.
- ADMIN_EMAIL and ADMIN_PASSWORD add the secretary. Use an address that's yours, since its mail can reset the password. If no secretary can sign in, a new address adds another.
- SMTP is the mail relay's HOST:PORT, and SMTP_LOGIN is user:password@HOST if it needs a login. MAIL_FROM is the sender's address, and SITE_URL is where a mail's links lead.
