# Notes

## Open questions for the owner

The brief is silent on these. Each says what the app does today.

1. **Who is the lead?** Whoever starts a plan leads it, and can hand it on. So a lab can run several proofs, each with its own team. The site's admin looks after accounts, and has no say in a plan. So if a lead's account is disabled before they've handed on the lead, their plan has nobody to decide until it's enabled again.
2. **May the lead reword a property that's in use?** No, not even for a typo. The app can't tell a typo from a new meaning, and a new meaning would alter other people's cases. For the same reason, the theorem is fixed while any case is marked proved or any impossibility is accepted.
3. **Is it widening to change a mark from true to false?** Yes. Any change that takes in a combination which the case didn't have clears its proved mark, even if the case ends up smaller.
4. **What becomes of the cases of someone who leaves the team?** Nobody else may alter them, so they stay. Their proved cases still count. Their unproved ones show as abandoned and cover nothing, since nobody is working on them. They count again if their owner rejoins.
5. **Does "complete" mean "proved"?** No. It means that everything is claimed or ruled out. The app says separately when everything is proved as well.
6. **May the lead set aside what a former member left?** No. A wrong proved mark of theirs counts toward "Complete and proved" and fixes the theorem, until they rejoin and take it off. Even their abandoned case or rejected impossibility fixes the properties that it marks. The alternative is to let the lead strike such entries out, which bends the brief's rule that only its owner can alter a case.
7. **Does disabling an account take it off its teams?** No, and its teams aren't told. Its unproved cases still count toward "Complete" until the lead removes it. The lead can even hand it the lead, which leaves the plan stuck as in question 1. The alternative is to treat a disabled account as one that has left.
8. **Are two names the same if they only look alike?** No. A plan can have "p group" with one space and with two, or "é" typed as one character and as two, and the grid shows them alike. The lead can rename either until it's in use. The alternative is to refuse the second.
9. **Should there be a limit on what one account saves?** There's none, and anyone can create an account. The server keeps every plan in memory, so a stranger's script could fill it. The alternatives are a quota, or to let only invited people join (share/joining.stet).

## Rules that always hold

### Who may see and do what

| Who | May |
|-|-|
| A visitor | Sign in, or create an account |
| Anyone who is signed in | Start a plan. Given a plan's link, see who leads it and ask to join, but see nothing else of it |
| A researcher on a plan's team | See the whole plan. Claim cases, and edit, mark or withdraw their own. Record impossibilities, and edit or withdraw their own. Try out a narrowing of anyone's case. Leave the team |
| The plan's lead | All that a researcher may. Edit the title, the theorem and the properties. Accept or reject impossibilities. Let people in, remove them, and hand on the lead. Archive the plan |
| Staff and admins | Invite and disable accounts. They see only the plans whose teams they're on |

### The rules

1. A plan has at most six properties, and no two share a slot or a name.
2. A plan is complete exactly when every combination falls under a claimed case, or under an impossibility that the lead has accepted.
3. Only its owner can alter or withdraw a case. The lead can't, and nobody can claim one in someone else's name.
4. Widening a case always clears its proved mark.
5. Only the lead can accept or reject an impossibility.
6. Only its author can edit or withdraw an impossibility, and an edit sends it back to the lead.
7. Only the lead can change the title, the theorem or the properties.
8. A property can't be reworded or removed while a case or an impossibility marks it true or false.
9. The theorem can't be reworded while a case is marked proved or an impossibility is accepted.
10. A case or an impossibility only marks properties that its plan has.
11. Nobody is on a team unless they started the plan, or asked and the lead let them in. Only the lead can remove someone else, or hand on the lead.
12. Nobody outside the team can read a plan.
13. A plan's history is never rewritten. Only its team can add to it, each in their own name and at the present time.
14. Cases and impossibilities are numbered within their plan, and a number is never used again.
15. Claiming, editing, marking a case as proved and giving a verdict are refused if the theorem or the properties have changed since the person saw them.

## Other rules that a user would notice

- Two people may claim the same combination. It shows as an overlap, unless it has been accepted as impossible. Two cases of the same person aren't an overlap.
- An impossibility is marked as a case is, so one reason can rule out many combinations. The lead's own have to be accepted too. A rejection needs a note, and the lead can change a decision later.
- Narrowing a case, or editing its note, keeps its proved mark.
- Narrowing or withdrawing a case is refused if it would uncover a combination that its owner wasn't warned of. So two people can't both step back from an overlap, each thinking that the other has it.
- For rule 15, a new definition or a new order counts as a change to the properties. A new title stops nothing. A change that arrives while a screen is open stops the next press there once, since it may not have been noticed. So does a change to the case or the impossibility that's being marked, decided or withdrawn.
- A note or a reason that's being written beside the grid stays until it's saved, through a change of tab or of selection, or closing the panel. Once the panel is closed, leaving the screen drops it.
- A new property starts as "either" in every case and impossibility, so nothing is uncovered and no mark is cleared.
- A property's name has up to 20 characters. Names are compared as they're typed, so capitals count, but spaces at either end don't.
- Wherever a case is put in words, a name that has a comma, "and", "or" or "not" is bracketed, as in "not (p = 2, q odd)". A comma that's already inside brackets doesn't count.
- Archiving a plan only moves it to the foot of everyone's list.
- The lead has to hand on the lead before leaving the team.
- The lead sees the email address of someone who asks to join, since anyone can choose any name. Nobody else is told who is asking.
