# Notes

## Open questions
There are none.

## Rules that must always hold

### Who may see and do what
- A visitor sees only the sign-in form. Nobody gets an account unless the secretary invites them.
- Everyone who is signed in sees the signing rules, who has authority, the stand-ins, who is away when, the contracts, and the history.
- I enter, change and remove my own absences, and nobody else can, not even the secretary.
- My absences never overlap.
- Only the secretary and I can read the note on my absence, which is deleted with it. Only the secretary sees email addresses.
- Only the secretary changes who has authority: the rules, people, their offices, departments and stand-ins.
- Every change of authority goes in the history, which nobody can edit. So does making or removing a secretary, even by ADMIN_EMAIL, apart from the first.
- The history records every loss of a secretary's role, even with a withdrawn invitation.
- A secretary who leaves stops being one, and comes back as an ordinary member.

### Telling people apart
- No change gives someone a name with the same visible letters and numbers as another person's, even one who has left or is only invited. Accents count. Capitals, spaces, punctuation and symbols don't.
- No change saves a new name, for a person or a department, or a new title, that has no visible letter or number, or has a control character or one that sets the direction of text.
- No later change alters the name under which an entry in the history was made. That's the name that its author had just before the change, or the one that ADMIN_EMAIL gives a new secretary.

### Who can sign
- A rule calls for one, two or three people.
- Amount bands are exact to the cent, and include both of their ends.
- A group is listed only if it meets a rule whose band has the amount.
- One person never fills two places in a group, even while standing in for a colleague.
- One person's authority never fills two places either, even if they have two stand-ins.
- Nobody is listed for a day on which they're away.
- A stand-in signs for a colleague only during their appointment, and only while that colleague is away. They can't pass that on to a stand-in of their own.
- A stand-in counts for the absent colleague's department, since they sign in that colleague's name.
- Every valid group that needs all of its members is listed, and no other.
- The calendar shows an amount as unsignable exactly when no group could sign for it on that day.
- Someone who has left has no authority, and stands in for nobody.

### Contracts
- Only its owner or a secretary changes or removes a contract.
- A contract's owner is whoever added it, and never changes, even if they leave.
- A contract has 1 to 31 days, and its last is never set to a day that has passed.
- A contract is shown as stranded exactly when it has days left, which are those from today on, and no group could sign it on any of them.
- The preview of an absence names exactly the contracts that could be signed given all the other absences, and couldn't with this one too.
- Every offer of a stand-in would let its contract be signed, and none for that day is left out. That day is the earliest day left that has any.
- Only a secretary sees offers or chooses one. A choice appoints nobody unless the contract is still stranded, and the offer would still save it.
- Removing a contract never strands another.
- Removing a contract never removes an appointment that wasn't for it.
- The secretary is shown exactly the appointments, for today or later, whose contract was removed and that no contract needs. A contract needs an appointment if it isn't stranded now, and would be without that one.

## Other rules that a user would notice
- Rules whose bands overlap are alternatives. A rule doesn't apply below its band, and nobody can sign for an amount that no rule covers.
- A rule for one signer is the same rule with or without "Each from a different department". An edit that changes just that, or reorders the signers without changing the rule's words, saves nothing and makes no entry in the history.
- A director doesn't count as a manager. A rule can ask for "a director or manager" where either will do.
- An absence is whole days, and includes its first and last. Weekends and holidays are like any other day.
- "Today" is the date in Addis Ababa.
- Amounts are in US dollars, and run from $0.01 to $999,999,999,999.99. One with a fraction of a cent, or a comma out of place, is refused and never rounded. Wherever an amount is typed, the refusal gives that range.
- An answer for a past day goes by today's rules and people, and says so.
- The groups with the fewest people come first, and then the larger ones that need all of their members.
- A set of people who could sign in several ways is listed once, in the way with the fewest stand-ins.
- A gap that's there even with everyone in is shown once, above the calendar, and not on each day.
- A new absence may have begun already, but can't be over. Nor can I move a current or coming one to days that have passed, though I can cut it short. I can correct or remove a past one.
- An absence that leaves a gap is allowed, with a warning.
- Each signer has one office and one department. A department can't be removed while a signer or a rule has it.
- A department can't take another's name, and they're compared as people's are.
- Anyone with an account can be a stand-in, even with no authority of their own. They carry whatever authority their colleague has at the time.
- An appointment isn't edited, but removed and made again. It's removed if either person leaves, or the colleague loses their authority.
- Someone who has been invited counts as a signer as soon as they're given authority, even before they've chosen a password.
- An address with an open invitation can be invited again only under the same name, typed just as it's saved.
- Sending or withdrawing an invitation isn't in the history, though any authority or secretary's role that's lost with it is.
- Someone who left and is let back in has no authority until it's given again.
- The notes of someone who has left are kept, and no screen shows them.
- A secretary needs no second approval, even to give themselves authority.
- Only the secretary changes names.
- A name that's taken is refused in the form, which suggests adding the grandfather's name. Nothing is saved, and no mail is sent.
- Someone who has left can't be renamed, so a newcomer with their name adds the grandfather's name.
- A name is free again once its invitation is withdrawn, or its holder is renamed.
- Two people who share a name in older data keep it until either is renamed, and all else about them can be changed as usual.
- A name can be changed in its capitals, spacing or punctuation alone, unless it's shared in older data. Any new name for one of those two has to tell them apart.
- An accent counts only on a letter or a number. A tab and a line break are control characters.
- The form says why a name or a title is illegible, and suggests typing it afresh, or just asks for one if it's all spaces. One that's already saved stays, and blocks no other change, nor sending an invitation again.
- A secretary from ADMIN_EMAIL gets the first name that's free of "Company secretary", "Company secretary 2", "Company secretary 3" and so on.
- If an author's name is different today, even just in its capitals, the history shows both, as "Meron (now Meron Abebe)".
- A contract's title has up to 100 characters. Titles may repeat.
- An overdue contract, which has no days left, can be edited so long as its last day stays or moves to today or later.
- Contracts stay until they're removed. They don't go in the history, and no mail is sent about them.
- Contracts are listed as stranded, overdue and then those that can be signed, and within each by last day and title, whatever its capitals.
- A stranded contract gives the first day after its last when it could be signed, or says that no rule covers its amount. One that can be signed links to the planner's answer for its earliest day left.
- The first screen lists the stranded contracts, and the calendar shows each contract on its last day.
- Any answer in the planner for today or later can be kept as a contract, even one that nobody can sign.
- An absence that strands a contract is allowed. The warning is in its form, and not on the list of saved absences.
- An offer's stand-in is anyone who could be appointed by hand, even if they're only invited. Those with authority of their own come first, and then it goes by their name and the colleague's.
- Choosing an offer makes an appointment for that day alone. An offer that still saves the contract can be chosen even if an earlier day has since got one.
- That appointment is for the contract, however the contract is edited, and the Stand-ins screen gives its current title. One that's made by hand, or was saved before appointments had contracts, is for none.
- When a secretary removes a contract, its appointments for today or later go too, each with an entry in the history. If that would strand another contract that isn't stranded now, they all stay.
- When an owner who isn't a secretary removes a contract, its appointments all stay.
- An appointment that outlasts its contract says "Contract removed" on the Stand-ins screen, and that makes no entry in the history. "None" is for one that never had a contract.
- A secretary's first screen lists those that no contract needs, earliest first, with both people and the day, and links to the Stand-ins screen. The list isn't shown when it's empty, or to anyone else.
- If either of two such appointments would do for a contract, both are listed until one is removed.
- After a contract is removed, a message says whose appointments were removed, which contracts still need them, or else that they stay until a secretary removes them. There's none if it had no appointment for today or later.
- A table's search goes by just the words that each row shows to the person searching. That leaves out its buttons, the initials in a person's picture, and any column that they've hidden.
