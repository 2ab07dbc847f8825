# Reviews

## 8 January 2027, of 63e8749

It found two small bugs, and no lost data, leak or panic.

### What was tried
All of it was on the built server, over HTTP and in Chromium with real keystrokes.
- 150 random companies, against a brute force written for this review: groups, where contracts stand, offers, and removing a contract. All agreed.
- A visitor, a colleague and the secretary on what isn't theirs, a repeated request, and ADMIN_EMAIL at the address of a member, an invitee and a leaver.
- Two choices racing two removals, two secretaries removing each other, a kill during writes, and a data file cut short, with which it refuses to start.
- Odd amounts, names and titles, years 0 and 9999, 31 and 32 days, and Pagume 6.
- On the page: impossible and half-typed dates, double clicks, changes under an open form, a slow or absent network, and leaving the screen during a removal.
- Up to 115 signers, and data from earlier releases.

Midnight in Addis Ababa wasn't tried again, since the scenes cover it.

### Bugs
**1. Some blank characters and some spacing make a name different.**
- Input: Almaz is a director. On the People screen, invite "Almaz" followed by U+2800, the braille blank, at another address. Make that account a manager, and ask who can sign for $60,000, which takes one director and one manager.
- Right answer: the invitation is refused, since NOTES.md says "Capitals, spacing and invisible characters don't make a name different".
- What it did: it's accepted, and the planner's first group reads "Almaz" and "Almaz", with no visible difference in the names. A second "Finance" department can be added in the same way.
- Also accepted: "AlmazTesfaye" beside "Almaz Tesfaye", "Al maz" beside "Almaz", and "አልማዝ፡ተስፋዬ", with the Ethiopic word space, beside "አልማዝ ተስፋዬ". These can be told apart on the screen, but are likelier to be typed by accident.

**2. A secretary whose invitation is withdrawn stays a secretary in the history.** The page doesn't offer the second step, so this takes a call made by hand.
- Input: as the secretary, invite Zed, call `people/set_role` to make him a secretary before he accepts, and withdraw the invitation.
- Right answer: the role is refused, or its loss is recorded. NOTES.md says that making or removing a secretary goes in the history.
- What it did: all three succeed, and the history ends with "Made Zed a secretary".

### For the owner to decide
Each of these follows README.md or NOTES.md, and was seen to happen.
1. **The last ticket's harm still happens when the owner removes the contract.** Hana removes Hamburg, and the planner still lists Dawit, for Almaz, for $5,000,000 on 10 March. Only Hana is told. To the secretary, the appointment looks like one made by hand. This is the open question in NOTES.md.
2. **A stand-in can keep their own authority.** Dawit adds a made-up contract for $60,000 on the day of his appointment. The secretary removes the real one, and is told that his still needs the appointment. He removes his, with no message to anyone and nothing in the history, and stays a director's stand-in for the day. The ticket's case 3 asks for this.
3. **Two people from one department can meet "different departments".** Yonas of Export, standing in for Dawit of Finance, is listed with Hana of Export.
4. **One person with two accounts can fill two places.** Nothing but the name ties accounts together, and an invitation that nobody has accepted already counts as a signer.
5. **A removed note can still be read in the data folder.** It was there as plain text right after its absence was removed.
6. **Renaming someone changes who their oldest history entries seem to be by.** That's only for entries from before names were saved with them.
7. **Finding a stand-in can be slow within the 99 signers that README.md allows.** Take one director, in Export, 98 managers over Export, Finance and Legal, and the rule "a manager from Export, a manager and a director, each from a different department", which they can never meet. For a 31-day contract, the dialog has only its title and Close for 16 s with 10 managers away, and 26 s with 25. It took 2.5 s for 59 signers with 11 away, and 0.1 s for 29 with 4 away.
8. **Past its limit, the planner gives no answer.** With 115 signers and a rule for any three, it fails for lack of memory. With 99 it took 3.4 s.

## 8 January 2027, a second review, of 5b4972a

It looked where the first one didn't, and found three small bugs. It found no wrong group, lost data, leak or panic. The code is the same, so the first review's bugs and gaps still stand.

### What was tried
It was on the built server, over HTTP and in Chromium, apart from the two cases marked as scenes.
- Mail, through a relay that was down, stalled, or put off or refused an address, with a kill while one was waiting.
- Links that were replaced, withdrawn or expired (a scene), and links and sessions after a new password or after leaving and coming back.
- A session that ends under an open note, someone else then signing in, Back after signing out, and a secretary who loses the role with screens open.
- Another user's request replayed with its key, and calls from another site's page.
- A second server on the same data, and a data folder that's missing, reached through a link, or replaced while in use.
- Two edits of one rule, contract, absence or person, the rule form, choices that vanish under a form, and a form left open over midnight (a scene).
- Each table's search, a phone's width, far time zones, odd addresses, and an open screen while the server is down.
- 5,000 absences with 3,000 appointments, where no call took over a second, and 16 questions at once with 99 signers.

Backups weren't tried, since `stet deploy docker` needs a tool that this machine doesn't have.

### Bugs
**1. Searching a table says "No results" for words that are in its rows.**
- Input: Almaz is away today, and Dawit is her stand-in, so his row on the Stand-ins screen reads "Standing in". Type "Standing in" in that screen's search.
- Right answer: Dawit's row. Someone who asks who is standing in today is otherwise told that nobody is.
- What it did: "No results", as for "Not needed" and "Not started". Those rows are found by "signing", "ready" and "upcoming", which the rows don't show.
- Likewise on Contracts, with a stranded contract for $80,000.00 in January: "Stranded", "80,000" and "Jan" each find nothing. Nor do "Has left", "Invited" or an email address that's shown on People, or "Director" on Stand-ins.

**2. A name with a right-to-left override passes for another, and garbles the history.** This is akin to the first review's bug 1, but ignoring more blank characters wouldn't catch it. Only a secretary can enter such a name.
- Input: Almaz is a director. Invite U+202E followed by "zamlA", make that account a manager, and appoint it as her stand-in for 12 January 2027.
- Right answer: the name is refused, or is shown so that it can be told from hers. NOTES.md says that invisible characters don't make a name different. The history stays readable in either case.
- What it did: the planner lists "Almaz" with "Almaz" for $60,000. The history, which can't be edited, reads "Appointed 7202 naJ 21 ,zamlA rof ni-dnats sa Almaz".
- Also accepted: "Almaz" followed by U+0007 or U+007F, "Almaz" with a Cyrillic А, and a name that's only U+3164, a blank filler.

**3. The history records a change to a rule that changed nothing.**
- Input: edit the rule "Up to $50,000.00: One director". Press "One more signer", tick "Each from a different department", press "One fewer", and save.
- Right answer: no entry, since README.md says that the history has none "for a change that changed nothing".
- What it did: it added "Changed the rule “Up to $50,000.00: One director” to “Up to $50,000.00: One director”".

### For the owner to decide
Each of these was seen to happen.
1. **A leaver's address can't be given to a successor safely.** Inviting Kebede at the address of Dawit, who has left, is refused, and no address can be changed. The way that's left is to let Dawit back in and rename him. Kebede then resets the password, and reads Dawit's private note, "Surgery". This matters if addresses go with the job, as finance@ does.
2. **The secretary isn't told when an invitation can't be delivered.** The invitation is accepted, the relay then refuses the address, and only the server's log says so. The account stays "Invited", like any other.
3. **Removing a stand-in by hand strands a contract with no warning.** The question names only the two people and the day, even if the appointment is for that contract, and no message follows. The last ticket's case 7 allows it.
4. **Several large questions at once take a lot of memory.** With 99 signers and a rule for any three, 16 at once took up to 10.5 s each, and the server's memory peaked at 3 GB in that run. All were answered. README.md doesn't say how much memory a host needs.
