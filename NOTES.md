# Notes

## Open questions for the owner

- Should a new theorem, or a change to the properties, also stop "Withdraw" and the buttons on Setup once? Today it stops the presses in rule 15. A withdrawal is stopped by a change to its own entry, and "Remove" by a change to its own property.

## Rules that always hold

### Who may see and do what

| Who | May |
|-|-|
| A visitor | Sign in, or create an account |
| Anyone who is signed in | Start a plan, and so lead it. Given a plan's link, see who leads it and ask to join, but see nothing else of it |
| A researcher on a plan's team | See the whole plan. Claim cases, and edit, split, mark, take up again or withdraw their own. Add, renew and drop their own cases' citations. Record impossibilities, and edit or withdraw their own. Try out a narrowing of anyone's case. Leave the team |
| The plan's lead | All that a researcher may. Edit the title, the theorem and the properties. Accept or reject impossibilities. Set aside a former member's case that's marked proved. Let people in, remove them, and hand on the lead. Archive the plan |
| Staff and admins | Invite and disable accounts. They see only the plans whose teams they're on, and have no other say in a plan |

### The rules

1. A plan has at most six properties, and no two share a slot or a name. A start needn't check that of the saved plans.
2. A plan is complete exactly when every combination falls under a claimed case, or under an impossibility that the lead has accepted. It needn't be proved, and the app says separately when it is.
3. Only its owner can alter, split or withdraw a case. The lead can't, and nobody can claim one in someone else's name. Its citations are part of it, and nothing done to a cited entry changes the citing case as saved.
4. Widening a case always clears its proved mark. Any change that takes in a new combination is widening, such as from true to false, even if the case ends up smaller. A new case starts unproved, unless it's split off a marked one.
5. Only the lead can accept or reject an impossibility.
6. Only its author can edit or withdraw an impossibility, and an edit sends it back to the lead.
7. Only the lead can change the title, the theorem or the properties.
8. A property can't be reworded or removed while a case or an impossibility marks it true or false, or a citation remembers such a mark, even a broken one. That goes for a typo too, and for any entry: a former member's, or one that's abandoned, set aside or rejected.
9. The theorem can't be reworded while a case is marked proved and isn't set aside, even if it's conditional, or while an impossibility is accepted.
10. A case or an impossibility only marks properties that its plan has.
11. Nobody is on a team unless they started the plan, or asked and the lead let them in. Only the lead can remove someone else, or hand on the lead.
12. Nobody outside the team can read a plan.
13. A plan's history is never rewritten. Only its team can add to it, each in their own name and at the present time. A call that changes nothing adds nothing to it.
14. Cases and impossibilities are numbered within their plan, and a number is never used again.
15. Claiming, editing, splitting, marking a case as proved, setting one aside, taking one up again and giving a verdict are refused if the theorem or the properties have changed since the person saw them.
16. The cases of someone who leaves the team stay. Those that are marked proved still count as they did, unless they're set aside. The unmarked ones show as abandoned and cover nothing, until their owner rejoins.
17. Only the lead can set a case aside, with a reason, and only if it's marked proved and its owner is off the team. Its owner, marks, note, citations and proved mark stay as saved.
18. A case that's set aside covers nothing, and never counts as proved again until its owner marks it afresh. The lead can't undo that, and its owner's rejoining doesn't. Its owner can only withdraw it, or take it up again, which leaves it in progress and unproved.
19. The lead is never handed to a disabled account.
20. An edit is saved whole, as it was sent.
21. A case's report lists every way to narrow it by one more assumption.
22. A case cites up to 20 of its plan's other cases and impossibilities, in any state, each once. Impossibilities cite nothing.
23. A citation remembers the marks that its entry had when it was cited or renewed. Either is refused if they've changed since the person saw them. A split copies citations as they are, even broken ones. It's broken while its entry is withdrawn, or lacks any combination of those marks.
24. No case relies on itself, directly or through others. A citation that would close a circle is refused, naming the circle's cases. Every saved citation counts for this, even a broken one, or an abandoned or set-aside case's.
25. Dropping a citation, or renewing a broken one, clears the case's proved mark. Adding one, or renewing an unbroken one, keeps it.
26. A case counts as proved exactly when it's marked proved, isn't set aside, and each of its citations is unbroken and is of an accepted impossibility or of a case that counts as proved. So it never does unless everything that it relies on, directly or through others, is proved or accepted and still has all that it was cited for.
27. Citations never change what a case covers, or whether the plan is complete.
28. A case can be split by any of its plan's properties that it leaves as "either", unless it has changed since its owner saw it. In one step, it takes the half where that's true, and a new case with the plan's next number takes the half where it's false. Both have its owner, note, citations and proved mark.
29. The two halves share no combination, and together have just those that the case had. A split never changes which combinations are covered, even for a moment.

## Other rules that a user would notice

- Two people may claim the same combination. It shows as an overlap, unless it has been accepted as impossible. Two cases of the same person aren't an overlap, and nor are two of which one has an unbroken citation of the other, directly. The combination is still an overlap if any other pair of colleagues' cases shares it.
- A marked case that isn't set aside and doesn't count as proved shows as "Conditional". The grid, "Yours to prove", the banner, the cards and the Team screen count it as in progress. It counts as proved again by itself once its citations are in order.
- A case's screen links to what it cites, and says which citations are broken and which it's waiting on. Each case's and impossibility's screen links to the cases that cite it. Beside the grid, an owner sees which of their cases have a broken citation.
- Before an edit, split, unmarking, withdrawal, rejection or setting aside that would stop other cases counting as proved, the person is told all of them, and confirms. If more come while the question is open, it's asked again. It's never refused for that reason, so a case that came too late to reach their screen goes unmentioned.
- Dropping a citation and citing the same entry again in one edit is renewing it. If several circles would be closed, the refusal names a shortest one.
- The outline says what each case cites, and which cases are conditional. Impossibilities come first. The next case is always the lowest-numbered one whose cited cases are all either listed already or left out of the outline.
- The history records each citation that's added, renewed or dropped, and any mark that this clears. One save makes one entry.
- An impossibility is marked as a case is, so one reason can rule out many combinations. The lead's own have to be accepted too. A rejection needs a note, and the lead can change a decision later.
- Narrowing a case, or editing its note, keeps its proved mark.
- A split is offered on the owner's screen of a case, but not while that has unsaved changes, or for a single combination. They're shown both halves, and confirm. They stay on that screen, which links to the new half until they leave it or begin another split. The history has one entry, with both halves' numbers and marks. Impossibilities aren't split, and cases aren't joined.
- To the cases that cite it, a split is a narrowing to the true half (rules 3 and 23). A citation of the whole case breaks, and isn't passed on to the new half. So a split can make a colleague's case conditional, and bring back an overlap that the citation had settled.
- Narrowing, withdrawing or setting aside a case is refused if it would uncover a combination that the person wasn't warned of. So two people can't both step back from an overlap, each thinking that the other has it.
- Whoever withdraws a case is first told which combinations that uncovers.
- For rule 15, a new definition or a new order counts as a change to the properties. A new title stops nothing. A change that arrives while a screen is open stops the next press there once, since it may not have been noticed, even if that button only came with the change, or the change with the reply to a save. So does a change to the case or the impossibility that's being marked, split, decided, set aside, taken up or withdrawn, but not its turning from proved to conditional or back, nor a new verdict or proved mark that comes by itself with the reply to a save. The server goes by how things stand, so a change that's been undone again isn't refused.
- A case that's set aside shows as "Set aside", with the lead's reason, and is left out of the outline. The lead is told beforehand which combinations that uncovers, and that it can't be undone. The history has the setting aside, with its reason, and the taking up.
- A note or a reason that's being written beside the grid stays until it's saved, as do the citations chosen there, through a change of tab or of selection, or closing the panel. Once the panel is closed, leaving the screen drops it.
- The next entry can be written and saved beside the grid while a reply is on its way. A reply clears just the text and the citations that it saved, so recording an impossibility clears no citations. It closes the panel only if that holds just what it did at the press. Pressing again in the same panel, with nothing changed, saves nothing more.
- A screen where someone has changed nothing shows the entry as it's saved, and has nothing to save, whatever it missed while it was hidden or offline. What they did change is kept, apart from a mark on a property that's been removed.
- A new property starts as "either" in every case and impossibility, so nothing is uncovered and no mark is cleared.
- A property's name has up to 20 characters. Names are compared as they're typed, so capitals count, but spaces at either end don't. Names that only look alike are different, such as "p group" with one space and with two.
- Wherever a case is put in words, a name that has a comma, "and", "or" or "not" is bracketed, as in "not (p = 2, q odd)". A comma that's already inside brackets doesn't count.
- A table's search lists the rows that have each of its words. One that's just an entry's name, such as "Case 2" in any capitals, also lists that entry, unless a filter leaves it out.
- Archiving a plan only moves it to the foot of everyone's list.
- The lead has to hand on the lead before leaving the team. Handing it to oneself changes nothing, and adds no history.
- A disabled account stays on its teams, and its cases count as before until the lead removes it. The whole team sees "Account disabled" beside it on the Team screen. A plan whose lead is disabled waits until that account is enabled.
- There's no limit on what one account saves.
- The lead sees the email address of someone who asks to join, since anyone can choose any name. Nobody else is told who is asking.
