# Who Can Sign Together

A signing planner for a coffee exporter. Enter a contract's amount and a date, and it lists the smallest groups who can sign, or else the next day when someone can. A calendar shows the amounts that nobody could sign for. Managers enter their own absences, and see the gaps that each would leave before they save it. The company secretary keeps the rules, people's authority and the stand-ins, and each such change goes in a history.

Anyone can keep a contract that's to be signed, with its amount and days. It's shown as stranded as soon as nobody could sign it on any day that it has left, and the preview of an absence names those that it would strand. The secretary can then ask which stand-in would save it, and appoint one for the day. That appointment goes when a secretary removes the contract, unless its day has passed or another contract needs it. One that outlasts its contract says so on the Stand-ins screen, and a secretary's first screen lists it once no contract needs it.

The history shows the name that each entry's author had at the time, and today's too if that's different. Entries that were saved before it kept those names show today's name alone, so renaming their author changes who they seem to be by.

A name or a title is refused as illegible if it has no visible letter or number, or has a control character or one that sets the direction of text. Two names are the same if their visible letters and numbers are, with their accents. **Different letters that look or sound alike remain different,** such as a Latin A, a Cyrillic А and a full-width Ａ, or ሰ and ሠ, so a name that's spelled with those can still pass for another. So can one from older data that turns text backward, until it's changed, and the history's entries that have it stay garbled.

NOTES.md has the rules.

## Starting it
This needs Node 22.15 or later.

    ADMIN_EMAIL=you@example.com ADMIN_PASSWORD=a-long-password stet run --watch

Open http://127.0.0.1:8081 and sign in with those details, as the secretary. The first screen says what to set up. Everyone else comes by invitation, and `stet run` prints the mail in place of sending it. A secretary can make someone else one too, and either can then remove the other.

To check a change, run `stet prove --thorough` and `stet test --thorough --scripts`.

## What's proved
The proofs are about the server, and not the page. They trust Stet's libraries to store rows and to say who is calling, and say nothing of a call that panics or runs out of memory. These hold for all that follows:
- A person is an account. Someone who is given two accounts counts as two people, and can fill two places.
- A stand-in counts for their colleague's office and department, and not their own.
- Working out which day is today, and looking up a person's name, are only tested.

**Who can sign,** for any rules, people, absences and stand-ins:
- Each group that the search finds meets a rule whose band has the amount, to the cent, with the offices and departments that the rule asks for.
- No person fills two places in a group, even as a stand-in, and nor does one person's authority.
- Nobody is in a group while they're away. A stand-in is in one only during their appointment, while their colleague is away.
- The search finds every set of people who can sign and can't spare anyone, and no other. The smallest come first. Each comes once, signing with as few stand-ins as it can.

That the planner then shows just those groups, with the right names and counts, is only tested.

**What the server answers,** from what's saved:
- The planner says that nobody can sign exactly when that's so, and then gives the earliest later day when someone can, if there is one. For each band of amounts, it gives the fewest signatures that would do.
- The calendar has every day of its month. It shows an amount as a gap, on the day or above the days, exactly when no group could sign for it on that day. The list of gaps below it agrees.
- The gaps ahead are exactly the amounts and days, in the next three months, that could be signed for with everyone in but can't be as things stand.
- An absence, whether saved or being previewed, shows exactly the gaps that wouldn't be there without it. Its preview also names exactly the contracts that it would strand. When an absence is being edited, its old days are left out.
- Every contract is listed, with its saved title, amount and days. It's stranded exactly when it has days left and no group could sign it on any of them, and overdue exactly when it has none. Its earliest day, its next possible day and whether a rule covers its amount are each right.
- Only a stranded contract has offers of a stand-in, and each would let a group sign it on one of its days left. They're all for the earliest day that has any, and none for that day is left out, among everyone who hasn't left.
- A secretary's list of leftover stand-ins has exactly the appointments, for today or later, whose contract was removed and that no contract needs. A contract needs one if it isn't stranded, and would be without it. The proof counts two identical appointments as one, and that a repeat is refused is only tested.
- An entry in the history is shown under the name that was saved with it, if it has one, and with today's name too just when that's different.

Only tested are the order of contracts, offers and leftover stand-ins, the names and words on them, that none comes twice, that the history lists every entry, and that neighboring days with the same gaps are shown together.

**Every change,** including any kind that's added later:
- People change only their own absences.
- A new absence isn't over already, though it may have begun. A current or coming one can be made to end in the past only on a day that it already had. Nothing limits how early an absence begins.
- Only its owner or a secretary changes or removes a contract. Its owner is whoever added it and never changes, and its last day is never set to one that has passed.
- Only a secretary changes the rules, authority, departments or stand-ins.
- Nobody is given a name that someone else has, though two people who shared one in older data may keep it as it's spelled.
- No illegible name or title is saved, though one from older data may stay. That leaves out the name that ADMIN_EMAIL gives.
- Which names count as the same, and which as illegible, is only tested, with every letter, number, accent, space, symbol and control in Unicode.
- Each rule, authority, department and appointment that changes gets a new entry in the history. So does each person who is renamed, leaves or comes back. An entry says who made the change, under the name that they had just before it, and when. It's never edited or removed. Its wording is only tested.

**Particular changes:**
- Making a member a secretary, or a secretary a member, adds an entry in the history. So does withdrawing a secretary's invitation, which is the only way that an account is removed. The entry for a secretary from ADMIN_EMAIL isn't proved.
- An invitation is for the name that was typed. It's refused if that address already has another name.
- Choosing an offer succeeds only if the contract was stranded, and can then be signed on the chosen day, which is one of its days left. It makes no appointment but the chosen one, for that day alone and for that contract.
- Removing a contract never strands another, and never removes or changes an appointment that wasn't for it.
- A removed contract's appointments for today or later all go if a secretary removes it and no other contract would be stranded without them. Otherwise they all stay, so **a stand-in keeps their authority when an owner who isn't a secretary removes the contract.** Past appointments always stay.

That a good choice or removal is accepted, the message after a removal, and which contract the Stand-ins screen shows, or that it was removed, are only tested.

**The saved data.** No change can break these once they hold. The server checks them when it first starts with a build that adds to them, and won't start if one is broken.
- A person's absences never overlap.
- Nobody who has left has authority or is a stand-in.
- A stand-in's colleague has authority, and a department that's in use exists.
- A note goes when its absence does, and only its writer changes it. It can still be in the server's files and backups afterward.

**Notes on absences.** The function that reads a saved note gives a blank to anyone but its writer or a secretary. That they do get the note, and that no reply gives it away by some other route, are only tested.

## What's checked on every change
Only a secretary gives or takes a role, and each role that's given or taken goes in the history, apart from the first secretary's. These checks don't see a role that goes with its account, which is proved above. Nobody leaves or comes back as a secretary. The rules under "Every change" are also checked as each change is made.

## What's only tested
- That a valid change is accepted, and saved as it was asked for. src/model.tests makes generated changes on the running server, with a restart, and compares the planner, the calendar, the gaps ahead, the contracts, their removal, the offers, the leftover stand-ins and the previews with a slow model. That covers names, titles, whom each person signs for, counts, who is away, and the replies' trip as JSON.
- That the history has no entry for a change that changed nothing, such as an edit that leaves a rule's words as they were, and that two departments can't have the same name.
- That a name that's free is accepted, which name ADMIN_EMAIL gives, that data with two people of one name, or with illegible names and titles, still opens and can be changed, that an entry with no saved name shows today's, and that an appointment from before they had contracts is for none. test/earlier_data.py starts the built server on such data.
- That an appointment made by hand is for no contract, and that editing a contract leaves its appointments.
- That only a secretary sees offers and leftover stand-ins, that a contract's title and days are within their limits, that a leaver's contracts stay, and that contracts themselves make no entry in the history and no mail.
- Reading typed amounts, the wording of rules and of the history, and Ethiopian dates.
- Signing in, adding a secretary by ADMIN_EMAIL, that someone who has left is kept out, and that no reply gives away an email address.
- The whole page, which includes picking out the contracts for the first screen and the calendar, each table's search, which src/search.tests compares with what its rows show, and what happens with races, stale screens, lost replies and a restart.

## Finding your way
- src/planning/ works out who can sign, from plain values. Read company, search, groups and coverage, in that order, and then deadlines and cover for the contracts.
- src/state.stet has the saved data and its rules, and src/access.stet says who may see what. The rest of src/ exports what the screens call.
- src/proofs/ and src/planning/proofs/ have the lemmas, which never run.
- share/ has the amounts, dates and signing rules that both sides use, and site/ is the page.

The planner tries every combination of up to three signers, which suits up to 99 signers. Where a rule takes any three of them, an answer takes about 0.1 s for 40 and 2.5 s for 99, and as long again for each such rule. From about 110, or past 10 s, it gives an error in place of an answer. test/large_company.py runs it with 99.

With 30 people, 200 stranded contracts and 1,450 absences, the server answers each screen that shows contracts in under 0.05 s in test/many_contracts.py, which fails if one takes a second. Removing a contract whose stand-in 200 more contracts need is as quick, and so is listing 50 leftover stand-ins. Rules for three that can't be met, though enough departments are in, cost more: with two of those it took up to 0.3 s.

The page uses Stet's look, data tables, dialogs, menus, toasts, tooltips, avatars and icons. It leaves the combobox, since its lists of people and departments are short enough for a plain select, and tabs, since each screen has an address. The month is a grid of links and not a data table, since it has no rows to sort or search. The contracts on other screens than their own, the offers and the leftover stand-ins are plain lists, since they have one order.

## Putting it online
Stet's pages are experimental, and `stet doc KNOWN.pages` lists their known bugs.

For a hosting service, run `stet release --verify --target x86_64-linux-gnu` and then `stet deploy docker`, which adds a Dockerfile and out/backup. Ship everything in out/, and give it these settings. `stet doc DEPLOY BACKUPS` has the rest.
- HOST=0.0.0.0 serves other machines, and PORT is 8080 by default. HOSTS lists the names that people call it by, separated by commas, such as notes.example.com or a router's nas.lan or nas.fritz.box. The server refuses any other, apart from an address or a local name such as localhost.
- STET_BEHIND_PROXY=https says that a proxy in front of it handles TLS. With no proxy, as on a local network, set it to `none`. Passwords and cookies then travel unencrypted.
- DATA is the folder that it saves in, which has to be on a disk that lasts. After the first start, set DATA_THERE=1, so that it won't start empty if that disk is missing. Back it up with `out/backup --from FOLDER --to NEW_FOLDER`, and never with cp.
- ADMIN_EMAIL and ADMIN_PASSWORD add the secretary. Use an address that's yours, since its mail can reset the password. If no secretary can sign in, a new address adds another.
- SMTP is the mail relay's HOST:PORT, and SMTP_LOGIN is user:password@HOST if it needs a login. MAIL_FROM is the sender's address, and SITE_URL is where a mail's links lead.
