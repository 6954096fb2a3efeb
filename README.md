# Dividing Up the Cases

A web app for planning a joint proof. A plan's lead names up to six yes-or-no properties. Researchers claim cases by marking each property as true, false or either, or record that some combinations are impossible, for the lead to accept. A grid shows which combinations nobody has taken and which two colleagues both have, and each case reports what narrowing it would uncover. A plan also has a history, and an outline of the proof to print.

    stet run --watch    # serves it at http://127.0.0.1:8081, and needs Node 22.15 or later
    stet prove
    stet test --scripts

Create an account with the code that `stet run` prints in place of mailing it, and start a plan. You're its lead. Colleagues ask to join by the link under Team.

NOTES.md has the rules, and the open questions. To read the code, begin with share/coverage.stet, which says when a plan is complete, and src/rules.stet. share/ is the mathematics, src/ is the server and site/ is the page.

## What's proved

No call to the server can break these. They're also checked on every save.
- Only its owner can claim, alter or withdraw a case.
- A case that takes in any new combination loses its proved mark.
- Only the lead can accept or reject an impossibility. Only its author can edit or withdraw one, and an edit takes away its verdict.
- Only the lead can change the plan, and never a property that's in use, or a theorem under which something is proved or accepted.
- Cases and impossibilities only mark properties that their plan has.
- Only the lead can let someone in, who has to have asked, or remove someone else, or hand on the lead.
- The history is never rewritten.

These hold for every plan.
- It's found complete exactly when every combination falls under an accepted impossibility, or a case that isn't abandoned. It's found proved exactly when proved cases and accepted impossibilities cover everything.
- Its gaps, the combinations that count as overlaps, and what a narrowing would uncover are exactly right, with none missing and none extra.
- The marks, owners, proved marks and verdicts that are sent for its grid are the ones that were saved.
- Only someone on its team is given the key that opens its rows. The compiler checks that nothing else opens them, apart from the rules.

The proofs take Stet's store and libraries on trust, and say nothing of a call that panics. The app doesn't check anyone's mathematics, so "proved" on a case is its owner's word.

## What's only tested

- All that the page draws, including the grid's layout, the pairing of colleagues who overlap, and the merging of gaps into short descriptions.
- That the server accepts what it should, sends every one of a plan's cases, and says rightly which are abandoned.
- That no reply tells an outsider anything about a plan's cases or impossibilities.
- Screens that are out of date, two people acting at once, lost replies, crashes and restarts.
- The limit of six properties, the wording of the history, and accounts.

## Stet's parts

The page uses the look, data_table, sortable, dialog, toasts, tabs, tooltips, list_keys, relative_time, avatar and icons. It leaves these:
- data_table for the grid, which has nested headings on both sides, and no records to sort or filter.
- tabs for a plan's screens. Each has an address, and the current one has to lead from a case back to the table, so they're links.
- panes, since the grid and its panel scroll with the page, and stack on a phone.

## Accounts

Anyone can create one, unless share/joining.stet says otherwise. At /people, staff can invite members and disable them. Admins give roles, and can demote or disable each other. Neither sees a plan unless they're on its team.

## Putting it online

For a hosting service, run `stet release --verify --target x86_64-linux-gnu` and then `stet deploy docker`, which adds a Dockerfile and out/backup. Ship everything in out/, and give it these settings. `stet doc DEPLOY BACKUPS` has the rest.
- HOST=0.0.0.0 serves other machines, and PORT is 8080 by default. HOSTS lists the names that people call it by, separated by commas, such as notes.example.com or a router's nas.lan or nas.fritz.box. The server refuses any other, apart from an address or a local name such as localhost.
- STET_BEHIND_PROXY=https says that a proxy in front of it handles TLS. With no proxy, as on a local network, set it to `none`. Passwords and cookies then travel unencrypted.
- DATA is the folder that it saves in, which has to be on a disk that lasts. After the first start, set DATA_THERE=1, so that it won't start empty if that disk is missing. Back it up with `out/backup --from FOLDER --to NEW_FOLDER`, and never with cp.
- ADMIN_EMAIL and ADMIN_PASSWORD add an admin. Use an address that's yours, since its mail can reset the password. If no admin can sign in, a new address adds another.
- SMTP is the mail relay's HOST:PORT, and SMTP_LOGIN is user:password@HOST if it needs a login. MAIL_FROM is the sender's address, and SITE_URL is where a mail's links lead. Nobody can join until SMTP is set, and SMTP=log prints the mail instead.
