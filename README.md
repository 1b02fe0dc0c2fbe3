# Glaze Count

A monthly count of a pottery supplier's raw materials, which explains several shortages at once by finding the glaze that someone mixed and forgot to record.

Storekeepers enter each powder's counted weight beside its book weight, and hand the count in. The app tries every recipe in whole batches, and ranks them by how much of the shortage they explain. A manager accepts batches, and then accepts the rest as losses or returns the count. A closed count gives the corrections to post to the stock book. [NOTES.md](NOTES.md) has the rules and the open questions.

![A manager's review, with three suggested batches](docs/review.png)

## Starting it
It's written in Stet. Its tests and `stet run --watch` need Node 22.15 or later.

    ADMIN_EMAIL=you@example.com ADMIN_PASSWORD=choose-a-password stet run

1. Sign in at http://127.0.0.1:8080, and press **Load a sample**.
2. Under **People**, invite a storekeeper, since managers can't enter weights. The mail is printed in the terminal. Open its link in a private window.
3. As the storekeeper, start a count, paste in [docs/sample-count.txt](docs/sample-count.txt), and hand it in.
4. Review it as yourself. It hides two batches of Tenmoku and one of Floating Blue.

Admins give out roles, and can demote or disable each other.

## What's proved
`stet prove --thorough` proves these, for calls that return.

About the suggestions (share/matching.stet, src/findings.stet and src/reviews.stet):
- Each one that a manager is sent uses no more of any powder than its shortage plus its tolerance, once the accepted batches have been taken off.
- The ranking has only whole batches, and is in order of the weight explained. It leaves out no recipe that it's given, if a batch of that fits and one of its powders is missing.
- No recipe is credited with more powder than is missing. The exact weight that it explains is only tested.
- Accepting adds exactly the batches' ingredients to what's been used, and that step never turns down the number that was suggested. That the result is then saved is only tested.

About every change that the server can save (src/state.stet):
- Within a count, no missing powder is explained twice, and a returned count has no accepted batches.
- Only one count is open at a time.
- What was handed in stays as it is until it's returned, a closed count never changes, and a history is only added to, unless its count is discarded before the hand-in.
- Only a manager changes powders or recipes, or decides on a count. A manager never changes a count's weights.
- Nobody accepts a batch or the losses on a count that they handed in.

Only a manager's call can unwrap a saved recipe or batch (src/access.stet). That no copy of one reaches a storekeeper is only tested.

## What's only tested
`stet test --thorough --scripts` runs the tests.
- The number of batches that's suggested, the weight that they explain and the order of ties, against a model that tries every number.
- Refusing a decision from an out-of-date screen, people acting at once, lost replies, crashes and restarts.
- Which months can be counted, and that a count is complete when it's handed in.
- Signing in, invitations, and who may call what.
- Everything on the page, including its totals, pasting, the corrections file and the twelve-count summary.

## The code
- share/matching.stet tries recipes against shortages. Start there.
- src/ is the server. state.stet has what's saved and its rules, access.stet says who may do what, weighing.stet is the storekeepers' side, and reviews.stet and decisions.stet are the managers'.
- site/ is the page, which starts in site/src/app.stet.

The page uses Stet's look, data table, dialogs, menus, toasts and combobox. It leaves out the data table's `grid`, since storekeepers count on phones, where a plain field with a number pad is easier than a cell cursor, and since pasting by position could put a weight on the wrong powder. It leaves out tabs and tooltips so that a whole review shows on one page, which can be printed.

## Putting it online
Stet's pages are experimental, and `stet doc KNOWN.pages` lists their known bugs.

For a hosting service, run `stet release --verify --target x86_64-linux-gnu` and then `stet deploy docker`, which adds a Dockerfile and out/backup. Ship everything in out/, and give it these settings. `stet doc DEPLOY BACKUPS` has the rest.
- HOST=0.0.0.0 serves other machines, and PORT is 8080 by default. HOSTS lists the names that people call it by, separated by commas, such as notes.example.com or a router's nas.lan or nas.fritz.box. The server refuses any other, apart from an address or a local name such as localhost.
- STET_BEHIND_PROXY=https says that a proxy in front of it handles TLS. With no proxy, as on a local network, set it to `none`. Passwords and cookies then travel unencrypted.
- DATA is the folder that it saves in, which has to be on a disk that lasts. After the first start, set DATA_THERE=1, so that it won't start empty if that disk is missing. Back it up with `out/backup --from FOLDER --to NEW_FOLDER`, and never with cp.
- ADMIN_EMAIL and ADMIN_PASSWORD add an admin. Use an address that's yours, since its mail can reset the password. If no admin can sign in, a new address adds another.
- SMTP is the mail relay's HOST:PORT, and SMTP_LOGIN is user:password@HOST if it needs a login. MAIL_FROM is the sender's address, and SITE_URL is where a mail's links lead.
