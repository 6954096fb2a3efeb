# Reviews

## 2027-01-08, at 3d7198c

Three bugs, all in the page. None changes saved data wrongly, or gives a wrong gap, overlap or banner.

### Bugs, worst first

Each starts from a plan that Lea leads, with Ann on the team and the properties "abelian", "simple" and "odd".

**1. A slow reply to one claim erases the note that's being written for the next.**
- Input: On the grid, Ann presses "Claim a case", writes "first" and presses "Claim this case". The reply is held up for 8 seconds. Meanwhile she presses "Clear the selection" and "Claim a case", marks "odd" as true, and replaces the note with "second". Then the reply comes.
- Right answer: "second" stays. NOTES.md says that a note being written beside the grid "stays until it's saved", even through closing the panel.
- What it did: The panel closes under her, and is empty when she opens it again. Only "first" is saved. "second" is gone with no message, and a reload doesn't bring it back. The same happens to a reason, if she goes on with "Record an impossibility". Seen in scenes with `:late_request(8s)` and `:late_reply(8s)`, and in Chromium with the built server paused.

**2. Recording an impossibility drops the citations that were chosen for a new case.**
- Input: Lea has Case 1. Ann presses "Claim a case" and chooses Case 1 to cite. She goes to the tab "It's impossible", gives a reason and presses "Record as impossible", as she might in order to cite that too. She presses "Claim a case" again.
- Right answer: Case 1 is still chosen. NOTES.md says that the citations chosen there stay until they're saved, and an impossibility saves none.
- What it did: The list of citations is empty, with no message. Seen in a scene.

**3. The first "Accept" isn't stopped after an accepted impossibility is edited.**
- Input: Lea has accepted Ann's Impossibility 1 (abelian, simple), and then opens its screen. Ann widens it to every combination, with the same reason. Five seconds later, Lea presses "Accept" once.
- Right answer: That press is stopped. NOTES.md says that a change to the impossibility that's being decided, arriving while its screen is open, "stops the next press there once", and it makes no exception for this.
- What it did: It's accepted at once, and the banner says "Complete and proved". Seen in a scene and in Chromium. The press is stopped if "Accept" was on that screen earlier. This is mild: the button only appears with the edit, so Lea knows that something changed, though not that the marks did. The owner may prefer to put the exception in NOTES.md.

### For the owner to decide

NOTES.md or README.md allows each of these. All but the last were tried.

- **Splitting a case breaks the citations of it, though both halves stay proved.** Bo's proved Case 2 cites Ann's proved Case 1, and Lea's cites Bo's. Ann splits hers, after a warning. The other two turn conditional, "Complete and proved" drops to "Complete", and a settled overlap comes back. Bo has to renew, cite the new half and mark his case again. If he has left the team, nobody can, and his case stays conditional. Should a citation follow both halves?
- **The lead can void a present member's proof,** by removing them, setting the case aside and letting them in again. The history shows it, and the owner has to ask to rejoin.
- **A former member's unproved case locks the properties that it marks.** It covers nothing, but nobody on the team can withdraw it, so a typo in such a name stays.
- **A plan whose lead is disabled has nobody to act as lead,** until that account is enabled.
- **Anyone can create an account, and there's no quota.** README.md says how to close that.

### What was tried, and held

- 2,880 random steps by four people on the built server, in plans of one to six properties, against a separate model. It agreed on what's refused, and on every case's marks, citations and progress. At 120 points, so did the grid, banner, gaps, overlaps, outline and table of narrowings in Chromium.
- Six splits of one case at once, 30 times, and a kill and restart. Data saved before there were citations, then upgraded and split.
- A split with a lost, late or repeated request, with typing meanwhile, or against an unsaved edit in another window. Double clicks on saving, discarding, marking, splitting and removing a property.
- Removing someone whose screen is open, another plan's history cursor, and bad addresses and slots.
- Notes that are blank, have odd spaces or HTML, or are at the limit and past it. Names with commas, brackets and "or". Two are left unclear: "not cyclic and/or odd" gets no brackets, and a property named "every combination" reads like a case with no marks.
- 1,000 cases with 20 citations each. The grid, table, outline and a case's screen each open within a second.

Mail, resetting a password and deploying weren't tried.
