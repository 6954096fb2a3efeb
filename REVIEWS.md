# Reviews

## 2027-01-08, at 3d7198c

Three bugs, all in the page. None changes saved data wrongly, or gives a wrong gap, overlap or banner.

### Bugs, worst first

Each starts from a plan that Lea leads, with Ann on the team and the properties "abelian", "simple" and "odd".

**1. A slow reply to one claim erases the note that's being written for the next.**
- Input: On the grid, Ann presses "Claim a case", writes "first" and presses "Claim this case". The reply is held up for 8 seconds. Meanwhile she presses "Clear the selection" and "Claim a case", marks "odd" as true, and replaces the note with "second". Then the reply comes.
- Right answer: "second" stays. NOTES.md says that a note being written beside the grid "stays until it's saved", even through closing the panel.
- What it did: The panel closes under her, and is empty when she opens it again. Only "first" is saved. "second" is gone with no message, and a reload doesn't bring it back. The same happens to a reason, if she goes on with "Record an impossibility". Seen in scenes with `:late_request(8s)` and `:late_reply(8s)`, and in Chromium with the built server paused.

**2. Recording an impossibility drops the citations that were chosen for a new case.**
- Input: Lea has Case 1. Ann presses "Claim a case" and chooses Case 1 to cite. She goes to the tab "It's impossible", gives a reason and presses "Record as impossible", as she might in order to cite that too. She presses "Claim a case" again.
- Right answer: Case 1 is still chosen. NOTES.md says that the citations chosen there stay until they're saved, and an impossibility saves none.
- What it did: The list of citations is empty, with no message. Seen in a scene.

**3. The first "Accept" isn't stopped after an accepted impossibility is edited.**
- Input: Lea has accepted Ann's Impossibility 1 (abelian, simple), and then opens its screen. Ann widens it to every combination, with the same reason. Five seconds later, Lea presses "Accept" once.
- Right answer: That press is stopped. NOTES.md says that a change to the impossibility that's being decided, arriving while its screen is open, "stops the next press there once", and it makes no exception for this.
- What it did: It's accepted at once, and the banner says "Complete and proved". Seen in a scene and in Chromium. The press is stopped if "Accept" was on that screen earlier. This is mild: the button only appears with the edit, so Lea knows that something changed, though not that the marks did. The owner may prefer to put the exception in NOTES.md.

### For the owner to decide

NOTES.md or README.md allows each of these. All but the last were tried.

- **Splitting a case breaks the citations of it, though both halves stay proved.** Bo's proved Case 2 cites Ann's proved Case 1, and Lea's cites Bo's. Ann splits hers, after a warning. The other two turn conditional, "Complete and proved" drops to "Complete", and a settled overlap comes back. Bo has to renew, cite the new half and mark his case again. If he has left the team, nobody can, and his case stays conditional. Should a citation follow both halves?
- **The lead can void a present member's proof,** by removing them, setting the case aside and letting them in again. The history shows it, and the owner has to ask to rejoin.
- **A former member's unproved case locks the properties that it marks.** It covers nothing, but nobody on the team can withdraw it, so a typo in such a name stays.
- **A plan whose lead is disabled has nobody to act as lead,** until that account is enabled.
- **Anyone can create an account, and there's no quota.** README.md says how to close that.

### What was tried, and held

- 2,880 random steps by four people on the built server, in plans of one to six properties, against a separate model. It agreed on what's refused, and on every case's marks, citations and progress. At 120 points, so did the grid, banner, gaps, overlaps, outline and table of narrowings in Chromium.
- Six splits of one case at once, 30 times, and a kill and restart. Data saved before there were citations, then upgraded and split.
- A split with a lost, late or repeated request, with typing meanwhile, or against an unsaved edit in another window. Double clicks on saving, discarding, marking, splitting and removing a property.
- Removing someone whose screen is open, another plan's history cursor, and bad addresses and slots.
- Notes that are blank, have odd spaces or HTML, or are at the limit and past it. Names with commas, brackets and "or". Two are left unclear: "not cyclic and/or odd" gets no brackets, and a property named "every combination" reads like a case with no marks.
- 1,000 cases with 20 citations each. The grid, table, outline and a case's screen each open within a second.

Mail, resetting a password and deploying weren't tried.

## 2027-01-08, at 5b22ead

A second review of the same code, which looked where the first didn't. Three more bugs: one in putting the app online, and two in the page. None gives a wrong gap, overlap or banner. The first review's three are still open.

### Bugs, worst first

The last two start from a plan that Lea leads, with Ann on the team and the properties "abelian", "simple" and "odd".

**1. The release can't be made once the app is closed to strangers, as README.md advises.**
- Input: In a fresh clone, follow "Putting it online". Set `anyone_may_join` to `false` in share/joining.stet, and run `stet release --verify --target x86_64-linux-gnu`.
- Right answer: A release that admits only invited people. It's the one remedy that README.md gives for "A stranger could fill the server's memory".
- What it did: "The release wasn't built", with "FAILED at src/access.tests:44". `stet test src share` then has 167 failures, so the gate can't pass with that setting either. With the setting left alone, the same command makes a release. The closed server itself works, when it's made with `stet release --no-tests`.

**2. An untouched screen shows a case with marks that nobody chose, as its owner's unsaved changes.**
- Input: Ann has Case 1 (abelian, odd) open in a background tab, and has changed nothing there. In another tab she makes it (abelian, simple), and saves. Lea removes "odd", which is no longer in use. Ann goes back to the first tab.
- Right answer: It shows (abelian, simple), with nothing to save. It does so if Lea removes nothing.
- What it did: It shows (abelian), which the case has never been, with "Save changes" in place of the buttons to mark and split it. If Ann edits just the note and saves, she's refused, and offered "Keep mine" or "Use theirs" for marks that she didn't touch. "Keep mine" and a second save then widen the case, and clear any proved mark. The screen does warn of that, and "Discard changes" is there. An open "Edit" of an impossibility gets the same wrong marks. Seen in Chromium, with a hidden tab and with a dropped connection.

**3. Searching a table for a case or an impossibility by its name finds nothing.**
- Input: Ann claims two cases. On the Cases screen, she types "Case 2" in Search.
- Right answer: The row that reads "Case 2". That's what every screen calls it, and the search for a citation finds it so.
- What it did: No rows. On the Impossibilities screen, "Impossibility 1" likewise gives "No results". A bare "2" finds the case, along with every row that has 2 combinations. Seen in Chromium. This is mild.

**More on the first review's bug 3.** A new theorem gets past in the same way. Lea has the screen of an accepted impossibility open, and her connection drops. Ann edits its reason, and the theorem is reworded from another device. Once the screen has caught up with both, Lea's first "Accept" isn't stopped. So an exception in NOTES.md would have to cover the theorem too.

### For the owner to decide

NOTES.md and README.md rule out none of these. Each was seen in Chromium.

- **Following a citation's link drops the unsaved citations, with no message.** Ann chooses Case 1 to cite, presses its link to read it, and goes Back. The list is empty, both beside the grid and on her case's screen. A typed note is at least quoted back to her.
- **Escape, or a click outside a dialog, drops what's typed in it,** with no message. Escape lost an impossibility's edited reason, and a click lost a new plan's theorem. Each can be 2,000 characters.
- **A table's search takes each word by itself.** So "not simple" also lists a case that's (not abelian, simple), and putting it in quotes finds nothing.
- **Two members with the same name can't be told apart on the Team screen,** except by their order and their counts of cases. The lead could remove the wrong one, or hand them the lead.
- **An unsaved mark can pass to another property.** Ann has "odd" as true in a new case. While her connection is down, Lea removes "odd" and adds "perfect". Ann's panel then has "perfect" as true. Her next press is stopped once.

### What was tried, and held

- Accounts: inviting, joining and resetting a password, for an address that's new, invited, taken or disabled. Staff acting on an admin's invitation, and ADMIN_EMAIL set to an address that's taken.
- Mail through a relay that refuses or defers some addresses. The rest went at once, and deferred mail went five minutes later, through a restart.
- The release build, with its data cut short or missing. It refused to start, and said why.
- Signing out and then Back, a session that ends during an edit, and a visitor joining from a plan's link. Nothing of a plan reached an outsider's open page as it changed.
- 16 kinds of write from the page, each with a lost request, a lost reply, a delay, a repeat and a restart. Each was saved once. Also 28 runs of random steps by two people in Chromium.
- Edits of one case's note, marks and citations from two windows, and a new theorem during a save. Double clicks on "Let in" and "Drop".
- The history's pages after three people claimed 120 cases at once. The grid and the order of properties by keyboard, a plan with no properties left, a phone's width, and printing the outline in dark mode.
- Large teams, with cases that overlap at random. The grid opens in under a second for 20 people with 100 cases, and in 1.4 seconds for 40 with 120. For 40 with 400 it takes 8 to 14 seconds, which seemed beyond any real lab.

`stet deploy docker`, out/backup and the verifying step of a release need tools that weren't installed, so they weren't tried. Nor was a mail relay with TLS or a login.
