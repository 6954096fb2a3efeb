# Notes

README.md explains the terms that these rules use.

## Rules that always hold

### Who may see and do what

| Who | May |
|-|-|
| A visitor | Sign in, or create an account |
| Anyone who is signed in | Start a plan, and so lead it. Given a plan's link, see who leads it and ask to join, but see nothing else of it |
| A researcher on a plan's team | See the whole plan. Claim cases, and edit, split, mark, take up again or withdraw their own. Add, renew and drop their own cases' citations. Record impossibilities, and edit or withdraw their own. Try out a narrowing of anyone's case. Leave the team |
| The plan's lead | All that a researcher may. Edit the title, the theorem and the properties. Accept or reject impossibilities. Set aside a former member's case that's marked proved. Let people in, remove them, and hand on the lead. Archive the plan |
| Staff and admins | Invite and disable accounts. They see only the plans whose teams they're on, and have no other say in a plan |

1. Nobody may do more than that table says. So nobody outside the team can read a plan, the lead can't alter anyone else's entry, and nobody can claim a case in someone else's name.
2. Nobody is on a team unless they started the plan, or asked and the lead let them in. The lead is never handed to a disabled account.

### The plan

3. A plan has at most six properties, and no two share a slot or a name. A start needn't check that of the saved plans. An entry only marks properties that its plan has.
4. A property can't be reworded or removed while an entry marks it true or false, or a citation remembers such a mark, even a broken one. That goes for a typo too, and for any entry: a former member's, or one that's abandoned, set aside or rejected.
5. The theorem can't be reworded while a case is marked proved and isn't set aside, even if it's conditional, or while an impossibility is accepted.
6. A plan is complete exactly when every combination falls under a claimed case, or under an impossibility that the lead has accepted. It needn't be proved, and citations never change what's covered.
7. Cases and impossibilities are numbered within their plan, and a number is never used again.
8. A plan's history is never rewritten. Only its team can add to it, each in their own name and at the present time. A call that changes nothing adds nothing to it.

### Cases and impossibilities

9. An edit is saved whole, as it was sent. An edit of an impossibility sends it back to the lead.
10. **What clears a proved mark.** An edit clears it exactly when it widens the case, drops a citation or renews a broken one. Any change that takes in a new combination is widening, such as from true to false, even if the case ends up smaller. Dropping a citation and citing the same entry again in one edit is renewing it. A new case starts unproved, unless it's split off a marked one.
11. A case's report lists every way to narrow it by one more assumption.
12. **Splitting.** A case can be split by any of its plan's properties that it leaves as "either". In one step, it takes the half where that's true, and a new case with the plan's next number takes the half where it's false. Both have its owner, note, proved mark and citations, even the broken ones. The halves share no combination, and together have just those that the case had, so what's covered never changes, even for a moment. To the cases that cite it, a split is a narrowing to the true half: a citation of the whole case breaks, and isn't passed on to the new half.
13. The cases of someone who leaves the team stay. Those that are marked proved still count as they did, unless they're set aside. The unmarked ones are abandoned and cover nothing, until their owner rejoins.
14. **Setting aside.** The lead can only set a case aside with a reason, and only if it's marked proved and its owner is off the team. Its owner, marks, note, citations and proved mark stay as saved. It then covers nothing, and doesn't count as proved. The lead can't undo that, and its owner's rejoining doesn't. Its owner can only withdraw it, or take it up again, which leaves it in progress and unproved.

### Citations

15. A case cites up to 20 of its plan's other entries, in any state, each once. Impossibilities cite nothing. A case's citations are part of it, and nothing done to a cited entry changes the citing case as saved.
16. A citation remembers the marks that its entry had when it was cited or renewed. Either is refused if they've changed since the person saw them. It's broken while its entry is withdrawn, or lacks any combination of those marks.
17. No case relies on itself, directly or through others. A citation that would close a circle is refused, naming the cases of a shortest one. Every saved citation counts for this, even a broken one, or an abandoned or set-aside case's.
18. A case counts as proved exactly when it's marked proved, isn't set aside, and each of its citations is unbroken and is of an accepted impossibility or of a case that counts as proved. So it never does unless everything that it relies on, directly or through others, is proved or accepted and still has all that it was cited for.

### Screens that are out of date

19. **A change stops the next press.** The server refuses a press if what it depends on has changed since the person saw it, though not if the change has been undone again. A change that arrives while a screen is open stops the next press there once, since it may not have been noticed, even if that button only came with the change, or the change with the reply to a save.
    - Claiming or recording an entry, editing one, marking, splitting, setting aside, taking up and giving a verdict depend on the theorem and the properties. That includes their definitions and their order, but not the plan's title.
    - Marking, splitting, setting aside, taking up, giving a verdict and withdrawing depend on their own entry, and "Remove" on Setup depends on its own property. A case's turning from proved to conditional or back stops nothing, and nor does a new verdict or proved mark that comes by itself with the reply to a save.
    - A new theorem or a change to the properties needn't stop "Withdraw", or the buttons on Setup.

## Other rules that a user would notice

### Coverage

- Whoever narrows, withdraws or sets aside a case is first told which combinations that uncovers, and the lead that setting aside can't be undone. The change is refused if it would uncover any more. So two people can't both step back from an overlap, each thinking that the other has it.
- Before an edit, split, unmarking, withdrawal, rejection or setting aside that would stop other cases counting as proved, the person is told all of them, and confirms. If more come while the question is open, it's asked again. It's never refused for that reason, so a case that came too late to reach their screen goes unmentioned.
- The grid, "Yours to prove", the banner, the cards and the Team screen count a conditional case as in progress.
- The lead's own impossibilities have to be accepted too. A rejection needs a note, and the lead can change a decision later.

### Screens

- A case's screen links to what it cites, and says which citations are broken and which it's waiting on. Each entry's screen links to the cases that cite it. Beside the grid, an owner sees which of their cases have a broken citation. A case that's set aside shows the lead's reason.
- A split is offered on the owner's screen of a case, but not while that has unsaved changes. They're shown both halves, and confirm. They stay on that screen, which links to the new half until they leave it or begin another split. Impossibilities aren't split, and cases aren't joined.
- What's written beside the grid, which is a note or a reason and any citations, stays until it's saved, through a change of tab or of selection, or closing the panel. Once the panel is closed, leaving the screen drops it. The next entry can be written and saved while a reply is on its way. A reply clears just the text and the citations that it saved, and closes the panel only if that holds just what it did at the press. Pressing again in the same panel, with nothing changed, saves nothing more.
- A screen where someone has changed nothing shows the entry as it's saved, and has nothing to save, whatever it missed while it was hidden or offline. What they did change is kept, apart from a mark on a property that's been removed.
- A table's search lists the rows that have each of its words. One that's just an entry's name, such as "Case 2" in any capitals, also lists that entry, unless a filter leaves it out. The search for a citation offers the first 100 entries that match.
- The outline says what each case cites, and which cases are conditional. It leaves out whatever covers nothing. Impossibilities come first. The next case is always the lowest-numbered one whose cited cases are all either listed already or left out.
- One save of a case makes one entry in the history. That names each citation that's added, renewed or dropped, any proved mark that this clears, both halves of a split with their marks, and the reason for a setting aside.

### Properties, plans and people

- A new property starts as "either" in every entry, so nothing is uncovered and no mark is cleared.
- A property's name has up to 20 characters. Names are compared as they're typed, so capitals count, but spaces at either end don't. Names that only look alike are different, such as "p group" with one space and with two.
- Wherever a case is put in words, a name that has a comma, "and", "or" or "not" is bracketed, as in "not (p = 2, q odd)". A comma that's already inside brackets doesn't count.
- Archiving a plan only moves it to the foot of everyone's list.
- The lead has to hand on the lead before leaving the team.
- A disabled account stays on its teams, and its cases count until the lead removes it. The whole team sees "Account disabled" beside it on the Team screen. A plan whose lead is disabled waits until that account is enabled.
- The lead sees the email address of someone who asks to join, since anyone can choose any name.
