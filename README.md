# Dividing Up the Cases

A web app for planning a joint proof. A plan's lead names up to six yes-or-no properties. Researchers claim cases by marking each property as true, false or either, or record that some combinations are impossible, for the lead to accept. A grid shows which combinations nobody has taken and which two colleagues both have, and each case reports what narrowing it would uncover. Its owner can split a case in two by a property, without leaving a gap. A case can cite other cases and impossibilities, which settles an overlap, and it then counts as proved only while they hold. If a colleague leaves a wrong proof behind, the lead can set it aside. A plan also has a history, and an outline of the proof to print.

    stet run --watch    # serves it at http://127.0.0.1:8081, and needs Node 22.15 or later
    stet prove
    stet test --scripts
    slow/closed_release.sh    # makes and tries a release that admits only invited people

Create an account with the code that `stet run` prints in place of mailing it, and start a plan. You're its lead. Colleagues ask to join by the link under Team.

NOTES.md has the rules. To read the code, begin with share/coverage.stet, which says when a plan is complete, share/reliance.stet, which says what counts as proved, and src/rules.stet. share/ is the mathematics, src/ is the server and site/ is the page.

## What's proved

A case's *marks* say which properties it takes as true or false. Its *proved mark* is its owner's word that it's done, since the app doesn't check anyone's mathematics. A citation remembers the marks of the case or impossibility that it cites, and is *broken* while that's withdrawn or lacks any of those combinations.

**Saved data** (src/rules.stet). No call to the server can break these, and they're also checked on every save.
- Only its owner can claim, alter or withdraw a case, and that includes its citations. So nothing done to what it cites changes the case as it's saved. The lead can still remove its owner from the team, and an unproved case then covers nothing.
- Only the lead can set a case aside, and only one that's marked proved and whose owner is off the team. That leaves its owner, marks, note, citations and proved mark alone.
- A case that's set aside stays just as it is, until its owner withdraws it or takes it up again unproved.
- A case that takes in any new combination loses its proved mark. So does one that drops a citation, or renews a broken one. A new case starts unproved, unless it's split off a marked one.
- A new or renewed citation is of a case or an impossibility in the same plan, and remembers the marks that it has at that moment. Only a split copies an older citation.
- No case relies on itself, directly or through others (src/circles.stet).
- Only the lead can accept or reject an impossibility. Only its author can edit or withdraw one, and an edit takes away its verdict.
- Only the lead can change the title, the theorem or the properties, or archive the plan.
- A property can't be reworded or removed while a case, a citation or an impossibility marks it.
- The theorem can't be reworded while an impossibility is accepted, or while a case is marked proved and isn't set aside.
- A plan has at most six properties, each with its own name and its own mark in every case. Two names may still look alike.
- Cases and impossibilities only mark properties that their plan has.
- A withdrawn case's or impossibility's number is never used again.
- Only the lead can let someone in, who has to have asked, or remove someone else, or hand on the lead. The lead is never handed to a disabled account.
- The history is never rewritten. A new entry has its writer's name and the present time, and its writer is on that plan's team, or is just leaving it.

It's also proved, though not checked on a save, that a call which leaves a plan as it was adds nothing to its history.

These rules judge each change as it's made. When a new release starts, it doesn't check older data against them, except that every case and impossibility has a number that its plan has given out.

**Splitting a case** (src/splits.stet). These are about a split that succeeds.
- It's by one of the plan's properties that the case leaves as "either". The case takes the true half, and a new case the false half. Both have its owner, note, citations and proved mark, and the plan's other cases stay as they're saved.
- The two halves share no combination, and together have just those that the case had.
- The same combinations are covered afterward as before. There's no moment in between, since Stet's store saves a call in one step. A split can still break a citation of the case, and so stop other cases counting as proved.

**What's covered, and what counts as proved** (src/as_saved.stet, src/counting.stet and share/).
- Everyone on a team is sent its plan as it's saved: the title, theorem, properties and team, and each case and impossibility once. "Your plans" is sent the same, for all of a person's plans and no others.
- A case is sent as set aside, with its reason, exactly when it's saved so. Any other is sent as abandoned exactly when it isn't marked proved and its owner isn't on the team.
- A case is sent as proved exactly when it's marked proved, isn't set aside, and each of its citations is unbroken and is of an accepted impossibility or of a case that counts as proved. Any other marked case that isn't set aside is sent as conditional.
- So all that a proved case relies on, through however many others, is proved or accepted, and still has all that it was cited for.
- A plan's status is "Complete and proved" exactly when the cases that count as proved and the accepted impossibilities cover every combination. Failing that, it's "Complete" exactly when the conditional cases and the team's unproved ones cover the rest, whatever they cite, and otherwise "Not complete". A case that's set aside counts toward neither.
- The list of gaps has just the combinations that nothing covers, and is empty exactly when the plan is complete.
- A combination is an overlap exactly when two different people's cases cover it, neither of them has an unbroken citation of the other, and it hasn't been accepted as impossible.
- What a narrowing or a case's withdrawal would uncover is worked out with no combination missing, and none extra.
- The list of ways to narrow a case has both answers for each property that it leaves open, each with what it would uncover, and is no longer than that.

These are about the answers that the page starts from. Coloring the grid with them, and grouping combinations into lines such as those under "Nobody has taken", are only tested.

**Screens that are out of date.** These judge what the page sends. That it sends what its user saw is only tested. They don't cover withdrawing a case or an impossibility, or removing a property, and any new way of saving needs its own claims.
- Nobody can add or edit a case or an impossibility, mark a case, split one, set one aside, take one up or give a verdict, unless the theorem and properties that their page sent are the saved ones.
- A proved mark, a split, a setting aside or a taking up goes on the very case that the page sent, and a verdict on the very argument.
- An edit of a case, an impossibility, a property, or the title and theorem is either refused or saved whole, as it was sent (src/edits.stet).
- A new case or impossibility is saved as it was written, if it's from someone on the team whose screen is up to date, and marks only the plan's properties. A case's citations also have to have their entries' present marks.

**Privacy** (src/privacy.stet and src/access.stet).
- Asking for a plan, its history, its applicants, who is on its team or its link's page tells an outsider only that it exists, the lead's name, and whether they've asked to join. That includes the refusals, and a former member is an outsider.
- Only the lead is sent the list of people who are asking to join.
- The server can only read a plan's title, theorem, properties, cases, impossibilities, history and applicants on behalf of someone on its team, or to check the rules on saved data. Who is on the team is only proved private for the requests listed above.

The proofs take Stet's store and libraries on trust, and say nothing of a call that panics.

## What's only checked as it runs

- That only staff can set someone else's name.
- The limits in the saved types, such as the lengths of texts, that a case cites at most 20 entries and each once, and that the lead is on the team.

## What's only tested

- All that the page draws, including the banner and the cards, the counts in their sentences, the grid's layout, the pairing of colleagues who overlap, the table of ways to narrow a case, which citations are shown as broken or waiting, the outline's order and what it leaves out, and the words for a case or a gap.
- That a change which arrives while a screen is open stops the next press, and that what's written beside the grid stays until it's saved.
- That a screen where nothing's been changed shows the entry as it's saved, and what the tables' search finds.
- That a narrowing, a withdrawal or a setting aside is refused if it would uncover more than the person was told.
- That a person is told of just the other cases that their change would stop counting as proved, and isn't refused for that.
- That a split which should succeed does, and takes the very next number. Also when the page offers one, the halves that it shows, and its link to the new one.
- That an edit which closes no circle isn't refused as one, and which cases a refusal names.
- That the lead can uncover whatever a former member left, and then correct the theorem.
- Which members are shown as "Account disabled".
- That the server accepts the other requests that it should, and the names and the order of what it sends.
- That no other reply, and no refusal of a write, tells an outsider about a plan's title, theorem, properties, cases, impossibilities or applicants. The outsiders are a former lead, an applicant, an admin and a visitor. Nothing checks how long a reply takes.
- Two people acting at once, lost replies, crashes and restarts.
- That deeds get into the history at all, their wording, and accounts.

## Stet's parts

The page uses the look, data_table, sortable, dialog, combobox, toasts, tabs, tooltips, list_keys, relative_time, avatar and icons. It leaves these:
- data_table for the grid, which has nested headings on both sides, and no records to sort or filter.
- tabs for a plan's screens. Each has an address, and the current one has to lead from a case back to the table, so they're links.
- combobox's MultiSelect for citations. Each needs a row with a link, its remembered marks, its state and Renew, which a chip has no room for, and a stray Backspace would drop one.
- dialog for showing a split's halves. They're in the case's panel, where the grid stays in sight and another property can be tried. A dialog only asks if other cases would stop counting as proved.
- panes, since the grid and its panel scroll with the page, and stack on a phone.

## Accounts

Anyone can create one, unless share/joining.stet says otherwise. At /people, staff can invite members and disable them. Admins give roles, and can demote or disable each other. Neither sees a plan unless they're on its team.

## Putting it online

**A stranger could fill the server's memory.** Anyone can create an account, there's no quota, and every plan is kept in memory. To admit only invited people, set `anyone_may_join` to `false` in share/joining.stet before you make the release. The admin and staff then invite each person at /people. Accounts that were created before that still work, until they're disabled there.

For a hosting service, run `stet release --verify --target x86_64-linux-gnu` and then `stet deploy docker`, which adds a Dockerfile and out/backup. Ship everything in out/, and give it these settings. `stet doc DEPLOY BACKUPS` has the rest.
- HOST=0.0.0.0 serves other machines, and PORT is 8080 by default. HOSTS lists the names that people call it by, separated by commas, such as notes.example.com or a router's nas.lan or nas.fritz.box. The server refuses any other, apart from an address or a local name such as localhost.
- STET_BEHIND_PROXY=https says that a proxy in front of it handles TLS. With no proxy, as on a local network, set it to `none`. Passwords and cookies then travel unencrypted.
- DATA is the folder that it saves in, which has to be on a disk that lasts. After the first start, set DATA_THERE=1, so that it won't start empty if that disk is missing. Back it up with `out/backup --from FOLDER --to NEW_FOLDER`, and never with cp.
- ADMIN_EMAIL and ADMIN_PASSWORD add an admin. Use an address that's yours, since its mail can reset the password. If no admin can sign in, a new address adds another.
- SMTP is the mail relay's HOST:PORT, and SMTP_LOGIN is user:password@HOST if it needs a login. MAIL_FROM is the sender's address, and SITE_URL is where a mail's links lead. Nobody can join until SMTP is set, and SMTP=log prints the mail instead.
