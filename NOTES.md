# Notes

## Open questions
There are none.

## Rules that must always hold

### Who may see and do what
- A visitor sees only the sign-in form. Nobody gets an account unless a secretary invites them, or ADMIN_EMAIL names them.
- Everyone who is signed in sees the signing rules, who has authority, the stand-ins, who is away when, the contracts, and the history. Only a secretary sees email addresses.
- Only a secretary changes who has authority: the rules, people, their names, offices, departments and stand-ins.
- Someone who has left has no authority, stands in for nobody and isn't a secretary. If they're let back in, it's as an ordinary member with no authority.

### Absences
- I enter, change and remove my own absences, and nobody else can, not even a secretary.
- My absences never overlap.
- Only a secretary and I can read the note on my absence, which is deleted with it.

### The history
- Every change of authority goes in the history, which nobody can edit. So does every gain or loss of a secretary's role, even by ADMIN_EMAIL or a withdrawn invitation, apart from the first secretary's arrival.
- No later change alters the name under which an entry was made. That's the name that its author had just before the change, or the one that ADMIN_EMAIL gives a new secretary.

### Names
- No change gives someone a name with the same visible letters and numbers as another person's, even one who has left or is only invited. Accents on those count. Capitals, spaces, punctuation and symbols don't.
- No change saves a new name, for a person or a department, or a new title, that has no visible letter or number, or has a control character or one that sets the direction of text. A tab and a line break are control characters.

### Who can sign
- A rule calls for one, two or three people. Its band of amounts is exact to the cent, and includes both of its ends.
- The groups that are listed are exactly those that meet a rule whose band has the amount, and need all of their members.
- One person never fills two places in a group, even while standing in for a colleague. Nor does one person's authority, even if they have two stand-ins.
- Nobody is listed for a day on which they're away.
- A stand-in signs for a colleague only during their appointment, and only while that colleague is away. They count for that colleague's department, and can't pass the authority on to a stand-in of their own.
- The calendar shows an amount as unsignable exactly when no group could sign for it on that day.

### Contracts
- A contract's owner is whoever added it, and never changes, even if they leave. Only its owner or a secretary changes or removes it.
- A contract has 1 to 31 days, and its last is never set to a day that has passed.
- A contract is shown as stranded exactly when it has days left, which are those from today on, and no group could sign it on any of them.
- The preview of an absence names exactly the contracts that could be signed given all the other absences, and couldn't with this one too.
- Every offer of a stand-in would let its contract be signed, and none for that day is left out. That day is the earliest day left that has any.
- Only a secretary sees offers or chooses one. A choice appoints nobody unless the contract is still stranded, and the offer would still save it.
- Removing a contract never strands another, and never removes an appointment that wasn't for it.
- A secretary is shown exactly the appointments, for today or later, whose contract was removed and that no contract needs. A contract needs an appointment if it isn't stranded now, and would be without that one, so if either of two would do, both are listed until one is removed.

## Other rules that a user would notice

### Amounts, days and signing rules
- Amounts are in US dollars, and run from $0.01 to $999,999,999,999.99. One with a fraction of a cent, or a comma out of place, is refused and never rounded. Wherever an amount is typed, the refusal gives that range.
- "Today" is the date in Addis Ababa. An answer for a past day goes by today's rules and people, and says so.
- Rules whose bands overlap are alternatives. A rule doesn't apply below its band, and nobody can sign for an amount that no rule covers.
- A director doesn't count as a manager. A rule can ask for "a director or manager" where either will do.
- An edit that leaves a rule's words as they were saves nothing. Reordering its signers can be such an edit, and so is ticking "Each from a different department" on a rule for one.
- A gap that's there even with everyone in is shown once, above the calendar, and not on each day.

### Absences
- An absence is whole days, and includes its first and last. Weekends and holidays are like any other day.
- I can correct or remove a past absence.
- An absence that leaves a gap or strands a contract is allowed, with a warning. Only its form names the contracts, and the list of saved absences doesn't.
- The notes of someone who has left are kept, and no screen shows them.

### People and departments
- Each signer has one office and one department. A department can't be removed while a signer or a rule has it.
- A secretary needs no second approval, even to give themselves authority.
- An address with an open invitation can be invited again only under the same name, typed just as it's saved.
- Sending or withdrawing an invitation isn't in the history, though any authority that's lost with it is.
- A secretary from ADMIN_EMAIL gets the first name that's free of "Company secretary", "Company secretary 2", "Company secretary 3" and so on.

### Names
- A name is taken until its holder is renamed or their invitation is withdrawn, and someone who has left can't be renamed. The form refuses a taken name, and suggests adding the grandfather's. Nothing is saved, and no mail is sent.
- A department can't take another's name, and they're compared as people's are.
- A name can be changed in its capitals, spacing or punctuation alone, unless it's shared in older data. Any new name for one of those two has to tell them apart.
- The form says why a name or a title is illegible, and suggests typing it afresh, or just asks for one if it's all spaces.
- A shared name, or an illegible name or title, from older data stays until it's changed. It blocks no other change, nor sending an invitation again.
- If an author's name is different today, even just in its capitals, the history shows both, as "Meron (now Meron Abebe)".

### Stand-ins
- Anyone with an account can be a stand-in, even if they're only invited or have no authority of their own. They carry whatever authority their colleague has at the time.
- An appointment isn't edited, but removed and made again. It's removed if either person leaves, or the colleague loses their authority.
- Offers from those with authority of their own come first, and then it goes by their name and the colleague's. One that still saves the contract can be chosen even if an earlier day has since got one.
- The Stand-ins screen gives the current title of the contract that an appointment was chosen for, however that's edited, and later "Contract removed". It says "None" for one that was made by hand, or saved before appointments had contracts.
- When a contract is removed, each appointment that goes with it gets an entry in the history, and those that stay get none. A message says whose were removed, which contracts still need them, or else that they stay until a secretary removes them. There's no message if it had none for today or later.
- The list of leftover stand-ins is on a secretary's first screen, unless it's empty. It has the earliest first, with both people and the day, and links to the Stand-ins screen.

### Contracts
- A contract's title has up to 100 characters. Titles may repeat.
- Any answer in the planner for today or later can be kept as a contract, even one that nobody can sign.
- Contracts stay until they're removed. An overdue one, which has no days left, can be edited so long as its last day stays or moves to today or later.
- Contracts are listed as stranded, overdue and then those that can be signed, and within each by last day and title, whatever its capitals.
- A stranded contract gives the first day after its last when it could be signed, or says that no rule covers its amount. One that can be signed links to the planner's answer for its earliest day left.
- The first screen lists the stranded contracts, and the calendar shows each contract on its last day.

### Tables
- A table's search goes by just the words that each row shows to the person searching. That leaves out its buttons, the initials in a person's picture, and any column that they've hidden.
