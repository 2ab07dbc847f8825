# Reviews

## 8 January 2027, of 63e8749

It found two small bugs, and no lost data, leak or panic.

### What was tried
All of it was on the built server, over HTTP and in Chromium with real keystrokes.
- 150 random companies, against a brute force written for this review: groups, where contracts stand, offers, and removing a contract. All agreed.
- A visitor, a colleague and the secretary on what isn't theirs, a repeated request, and ADMIN_EMAIL at the address of a member, an invitee and a leaver.
- Two choices racing two removals, two secretaries removing each other, a kill during writes, and a data file cut short, with which it refuses to start.
- Odd amounts, names and titles, years 0 and 9999, 31 and 32 days, and Pagume 6.
- On the page: impossible and half-typed dates, double clicks, changes under an open form, a slow or absent network, and leaving the screen during a removal.
- Up to 115 signers, and data from earlier releases.

Midnight in Addis Ababa wasn't tried again, since the scenes cover it.

### Bugs
**1. Some blank characters and some spacing make a name different.**
- Input: Almaz is a director. On the People screen, invite "Almaz" followed by U+2800, the braille blank, at another address. Make that account a manager, and ask who can sign for $60,000, which takes one director and one manager.
- Right answer: the invitation is refused, since NOTES.md says "Capitals, spacing and invisible characters don't make a name different".
- What it did: it's accepted, and the planner's first group reads "Almaz" and "Almaz", with no visible difference in the names. A second "Finance" department can be added in the same way.
- Also accepted: "AlmazTesfaye" beside "Almaz Tesfaye", "Al maz" beside "Almaz", and "አልማዝ፡ተስፋዬ", with the Ethiopic word space, beside "አልማዝ ተስፋዬ". These can be told apart on the screen, but are likelier to be typed by accident.

**2. A secretary whose invitation is withdrawn stays a secretary in the history.** The page doesn't offer the second step, so this takes a call made by hand.
- Input: as the secretary, invite Zed, call `people/set_role` to make him a secretary before he accepts, and withdraw the invitation.
- Right answer: the role is refused, or its loss is recorded. NOTES.md says that making or removing a secretary goes in the history.
- What it did: all three succeed, and the history ends with "Made Zed a secretary".

### For the owner to decide
Each of these follows README.md or NOTES.md, and was seen to happen.
1. **The last ticket's harm still happens when the owner removes the contract.** Hana removes Hamburg, and the planner still lists Dawit, for Almaz, for $5,000,000 on 10 March. Only Hana is told. To the secretary, the appointment looks like one made by hand. This is the open question in NOTES.md.
2. **A stand-in can keep their own authority.** Dawit adds a made-up contract for $60,000 on the day of his appointment. The secretary removes the real one, and is told that his still needs the appointment. He removes his, with no message to anyone and nothing in the history, and stays a director's stand-in for the day. The ticket's case 3 asks for this.
3. **Two people from one department can meet "different departments".** Yonas of Export, standing in for Dawit of Finance, is listed with Hana of Export.
4. **One person with two accounts can fill two places.** Nothing but the name ties accounts together, and an invitation that nobody has accepted already counts as a signer.
5. **A removed note can still be read in the data folder.** It was there as plain text right after its absence was removed.
6. **Renaming someone changes who their oldest history entries seem to be by.** That's only for entries from before names were saved with them.
7. **Finding a stand-in can be slow within the 99 signers that README.md allows.** Take one director, in Export, 98 managers over Export, Finance and Legal, and the rule "a manager from Export, a manager and a director, each from a different department", which they can never meet. For a 31-day contract, the dialog has only its title and Close for 16 s with 10 managers away, and 26 s with 25. It took 2.5 s for 59 signers with 11 away, and 0.1 s for 29 with 4 away.
8. **Past its limit, the planner gives no answer.** With 115 signers and a rule for any three, it fails for lack of memory. With 99 it took 3.4 s.
