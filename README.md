# Dividing Up the Cases

This web app helps a team of mathematicians share out a long proof. The team splits the proof by a few yes-or-no questions, and each person takes some of the answers. The app shows which answers nobody has taken, which ones two colleagues are both working on, and when the whole proof is covered. It keeps the books, and doesn't check anyone's mathematics.

## Try it

A *plan* is the record of one proof, and whoever starts it is its *lead*. The lead names up to six *properties*, such as "abelian", each of which is true or false of a group. A *combination* is one answer for every property, so two properties make four combinations. A *case* is the part of the proof that one person, its *owner*, takes on. Its *marks* give each property as true, false or either. A combination that nothing covers is a *gap*.

You need Stet, and Node 22.15 or later. Start the app from this folder:

    stet run --watch

1. Open http://127.0.0.1:8081, and press "Create an account". Enter an email address, your name and a password, and press "Join". No mail is sent from your own machine, so the terminal prints the code instead. Enter it under "Code", and press "Join" again.
2. Press "Start a plan", enter the title "Odd order", and press "Start".
3. You're now on the Setup screen. Enter "abelian" under "Short name", and press "Add property". Add "simple" in the same way.
4. Go to Grid, which has a cell for each combination. The *banner* beside it says:

   > **Not complete.** Still uncovered: 4 of the 4 combinations.

5. Press "Claim a case", choose "True" for abelian, and press "Claim this case". That's Case 1. Two cells still say "gap", and "Nobody has taken" lists them as "not abelian".

   > **Not complete.** Still uncovered: 2 of the 4 combinations.

6. Press "Take" beside "not abelian", and then "Claim this case". That's Case 2, and the plan is complete.

   > **Complete.** Everything is covered, with 4 combinations still to prove.

7. Under "Yours to prove", follow the link to Case 1, press "Mark as proved", and go back to Grid. Do the same for Case 2.

   > **Complete and proved.** Every combination is proved or ruled out. ∎

To bring in a colleague, send them the link on the Team screen. They ask to join, and you let them in. The History screen says who did what, and Outline sets the plan out as a proof to print.

## The other terms

- An *impossibility* says that some combinations can't occur, and gives a reason. It has marks, as a case does. It covers nothing until the lead gives the *verdict* that it's accepted. Cases and impossibilities are both called *entries*.
- An *overlap* is a combination that two colleagues have both taken.
- A *proved mark* is an owner's word that their case is done.
- An owner *narrows* a case by giving up some of its combinations, and *widens* it by taking in any new one. A case's screen reports what each narrowing would uncover. An owner can also *split* a case in two by a property, or *withdraw* it.
- A case can *cite* other entries that its proof uses. A citation remembers the marks that its entry had, and is *broken* while that entry is withdrawn or lacks any of those combinations. A case *relies on* all that it cites, and on all that those rely on.
- A case that's marked proved *counts as proved* while its citations are unbroken, and are of accepted impossibilities or of cases that count as proved. Otherwise it's *conditional*.
- If an owner leaves the team, their unproved cases are *abandoned*. If they leave a wrong proof behind, the lead can *set it aside*. Such cases cover nothing, and one that's set aside doesn't count as proved.

NOTES.md has the exact rules.

## What's proved, and what's only tested

Stet's prover shows that a claim in the code holds for every input, where a test only tries some. In short:

- **The answers are proved.** Whether a plan is complete, where its gaps and overlaps are, what a narrowing would uncover and which cases count as proved are all worked out rightly from what's saved.
- **The rules on saved data are proved.** No call to the server can edit or withdraw someone else's case, keep a proved mark on a widened one, or accept an impossibility without the lead.
- **Privacy is mostly proved.** Someone outside the team who asks for a plan learns only that it exists, and who leads it. That no other reply gives it away is only tested.
- **The page is only tested.** That covers all that it draws from those answers, its warnings, and that it sends what its user saw. Accounts, crashes and two people acting at once are only tested too.

The proofs take Stet's store and libraries on trust, and say nothing of a call that panics. The rest of this section has the details, for whoever needs to rely on one.

### Proved: the answers

These claims are in share/, src/claims/as_saved.stet and src/claims/counting.stet.

- Everyone on a team is sent its plan as it's saved, with each entry once. "Your plans" is sent the same, for all of a person's plans and no others.
- A case is sent as proved exactly when it counts as proved, and likewise as conditional, abandoned, or set aside with its reason. So all that a proved case relies on is proved or accepted, and still has all that it was cited for.
- A plan's status is "Complete and proved" exactly when the cases that count as proved and the accepted impossibilities cover every combination. Failing that, it's "Complete" exactly when the conditional cases and the team's unproved ones cover the rest, and otherwise "Not complete".
- The list of gaps has just the combinations that nothing covers, and is empty exactly when the plan is complete.
- A combination is an overlap exactly when two different people's cases cover it, neither has an unbroken citation of the other, and it hasn't been accepted as impossible.
- What a narrowing or a case's withdrawal would uncover has no combination missing, and none extra. The list of ways to narrow a case has just the two answers for each property that it leaves open, each with what it would uncover.

### Proved: the rules on saved data

These are in src/rules.stet, and are also checked on every save.

- **Cases.** Only its owner can claim, alter or withdraw a case, and that includes its citations. A case that's widened loses its proved mark, and so does one that drops a citation or renews a broken one. A new case starts unproved, unless it's split off a marked one.
- **Setting aside.** Only the lead can set a case aside, and only one that's marked proved and whose owner is off the team. That changes nothing else of it, and it stays so until its owner withdraws it or takes it up again unproved.
- **Citations.** A new or renewed citation is of an entry in the same plan, and remembers the marks that it has at that moment. Only a split copies an older one. No case relies on itself (src/circles.stet).
- **Impossibilities.** Only the lead can accept or reject one. Only its author can edit or withdraw it, and an edit takes away its verdict.
- **The plan.** Only the lead can change the title, the theorem or the properties, or archive the plan. The theorem is fixed while an impossibility is accepted, or a case is marked proved and isn't set aside. A withdrawn entry's number is never used again.
- **Properties.** A plan has at most six, each with its own name and its own mark in every case, though two names may look alike. Entries only mark properties that their plan has, and a property is fixed while an entry or a citation marks it.
- **The team.** Only the lead can let someone in, who has to have asked, or remove someone else, or hand on the lead. The lead is never handed to a disabled account.
- **The history.** It's never rewritten. Each addition has its writer's name and the present time, and its writer is on the team or is just leaving it. A call that changes nothing adds nothing, which is proved but isn't checked on a save.

These rules judge each change as it's made. When a new release starts, it only checks that every older entry has a number that its plan has given out.

### Proved: what a save does

These claims are on the mutations themselves, and in src/claims/mutations.stet. They judge what the page sends. They don't cover withdrawing an entry or removing a property.

- Nobody can add or edit an entry, mark a case, split one, set one aside, take one up or give a verdict, unless the theorem and properties that their page sent are the saved ones. The last five go on the very case or argument that the page sent.
- An edit of an entry, a property, or the title and theorem is either refused or saved whole, as it was sent.
- A new entry is saved as it was written, if it's from someone on the team whose screen is up to date, and marks only the plan's properties. A case's citations also have to have their entries' present marks.
- A split that succeeds is by one of the plan's properties that the case leaves as "either". The case takes the true half, and a new case the false half. Both have its owner, note, citations and proved mark, and the plan's other cases stay as they're saved. The halves share no combination, and the same combinations are covered afterward as before. A split can still break a citation of the case.

### Proved: privacy

These claims are in src/claims/privacy.stet, src/access.stet, src/teams.stet and src/main.stet.

- Asking for a plan, its history, its applicants, who is on its team or its link's page tells an outsider only that it exists, the lead's name, and whether they've asked to join. That includes the refusals, and a former member is an outsider.
- Only the lead is sent the list of people who are asking to join.
- The server can only read a plan's title, theorem, properties, entries, history and applicants on behalf of someone on its team, or to check the rules on saved data. Who is on the team is only proved private for the requests above.

### Only checked as it runs

- Only staff can set someone else's name.
- The saved types keep to their limits, such as the lengths of texts, that a case cites at most 20 entries and each once, and that the lead is on the team.

### Only tested

- **All that the page draws is only tested.** That includes the banner and the cards, the counts in their sentences, the grid's layout and colors, the grouping of gaps into lines, the pairing of colleagues who overlap, which citations are shown as broken or waiting, the outline, the tables and their search, and who is shown as "Account disabled".
- **So is how an open screen behaves.** It sends what its user saw, a change stops the next press, and what's written beside the grid stays until it's saved. An untouched screen shows the entry as it's saved, and a split is offered and shown when it should be.
- **So are the warnings.** A narrowing, a withdrawal or a setting aside is refused if it would uncover more than the person was told. They're told of just the other cases that would stop counting as proved, and aren't refused for that.
- **So is that the server accepts what it should,** apart from a new entry. A split succeeds and takes the very next number. An edit that closes no circle of citations isn't refused as one, and a refusal names the right cases. The lead can uncover whatever a former member left, and then correct the theorem.
- **So is the rest of privacy.** No other reply, and no refusal of a write, tells a former lead, an applicant, an admin or a visitor about a plan's contents or applicants. Nothing checks how long a reply takes.
- **So are accounts,** the names and the order of what the server sends, that deeds get into the history at all and their wording, two people acting at once, lost replies, crashes and restarts.

## Working on it

The mathematics is in share/, the server is in src/ and the page is in site/. Begin with share/coverage.stet, which says when a plan is complete, and share/reliance.stet, which says what counts as proved. AGENTS.md says what a change has to look out for. These commands check one:

    stet prove
    stet test --scripts
    slow/closed_release.sh    # makes and tries a release that admits only invited people

The page uses Stet's look, data_table, sortable, dialog, combobox, toasts, tabs, tooltips, list_keys, relative_time, avatar and icons. It leaves these parts of Stet's:

- The grid isn't a data_table, since it has nested headings on both sides, and no records to sort or filter.
- A plan's screens are links and not tabs. Each has an address, and the current one has to lead from a case back to the table.
- Citations don't use combobox's MultiSelect. Each needs a row with a link, its remembered marks, its state and Renew, which a chip has no room for, and a stray Backspace would drop one.
- A split's halves are shown in the case's panel and not in a dialog, so that the grid stays in sight and another property can be tried.
- There are no panes, since the grid and its panel scroll with the page, and stack on a phone.

## Accounts

Anyone can create one, unless share/joining.stet says otherwise. At /people, staff can invite members and disable them. Admins give roles, and can demote or disable each other. Neither sees a plan unless they're on its team.

## Putting it online

**A stranger could fill the server's memory.** Anyone can create an account, there's no quota, and every plan is kept in memory. To admit only invited people, set `anyone_may_join` to `false` in share/joining.stet before you make the release. The admin and staff then invite each person at /people. Accounts that were created before that still work, until they're disabled there.

For a hosting service, run `stet release --verify --target x86_64-linux-gnu` and then `stet deploy docker`, which adds a Dockerfile and out/backup. Ship everything in out/, and give it these settings. `stet doc DEPLOY BACKUPS` has the rest.
- HOST=0.0.0.0 serves other machines, and PORT is 8080 by default. HOSTS lists the names that people call it by, separated by commas, such as notes.example.com or a router's nas.lan or nas.fritz.box. The server refuses any other, apart from an address or a local name such as localhost.
- STET_BEHIND_PROXY=https says that a proxy in front of it handles TLS. With no proxy, as on a local network, set it to `none`. Passwords and cookies then travel unencrypted.
- DATA is the folder that it saves in, which has to be on a disk that lasts. After the first start, set DATA_THERE=1, so that it won't start empty if that disk is missing. Back it up with `out/backup --from FOLDER --to NEW_FOLDER`, and never with cp.
- ADMIN_EMAIL and ADMIN_PASSWORD add an admin. Use an address that's yours, since its mail can reset the password. If no admin can sign in, a new address adds another.
- SMTP is the mail relay's HOST:PORT, and SMTP_LOGIN is user:password@HOST if it needs a login. MAIL_FROM is the sender's address, and SITE_URL is where a mail's links lead. Nobody can join until SMTP is set, and SMTP=log prints the mail instead.
