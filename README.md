# Glaze Count

A monthly count of a pottery supplier's raw materials, which explains several shortages at once by finding the glaze that someone mixed and forgot to record.

Storekeepers enter each powder's counted weight beside its book weight, and hand the count in. The app tries every recipe in whole batches, and ranks them by how much of the shortage they explain. A manager accepts batches, and then accepts the rest as losses or returns the count. A closed count gives the corrections to post to the stock book. [NOTES.md](NOTES.md) has the rules.

Recipes share their base powders, so the first suggestion may take powder that went into another glaze. If batches of several recipes together explain more, the best such combination is shown above the suggestions, and one press accepts it. A manager who knows that a glaze wasn't made can set its recipe aside as "Not mixed".

**The search tries at most 100,000 combinations.** If no more than that fit, it finds the best. Otherwise it stops early, and the page says that there may be a better one. What it then offers explains at least as much as accepting the first suggestion again and again would. Accepting a batch or setting a recipe aside leaves fewer to try.

A manager who returns a count ticks the powders to weigh again. Each is marked on the sheet, and the count can't be handed in until a storekeeper has given it a different weight, or pressed "Same weight".

A count shows any tolerance that was changed while it was open, and marks any batch whose recipe had been changed since its start. A manager can move a count that was handed in under the wrong month.

**A manager has to post each count's corrections.** The file shows the recipes of the accepted batches, so don't pass it to a storekeeper. If the corrections aren't posted, the same shortage comes back next month, and the same batches can be accepted again. The app can't tell.

![A manager's review, with a combination of three recipes above the suggestions](docs/review.png)

## Starting it
It's written in Stet. Its tests and `stet run --watch` need Node 22.15 or later.

    ADMIN_EMAIL=you@example.com ADMIN_PASSWORD=choose-a-password stet run

1. Sign in at http://127.0.0.1:8080, and press **Load a sample**.
2. Under **People**, invite a storekeeper, since managers can't enter weights. The mail is printed in the terminal. Open its link in a private window.
3. As the storekeeper, start a count, paste in [docs/sample-count.txt](docs/sample-count.txt), and hand it in.
4. Review it as yourself. It hides two batches of Tenmoku and one of Floating Blue.

Admins give out roles, and can demote or disable each other.

## What's proved
`stet prove --thorough` proves these, for calls that return.

About what a manager is sent (src/reviews.stet, against share/matching_rules.stet and src/combination_rules.stet):
- Every manager gets a review of any count that exists, and nobody else does. Its shortages are the saved weights, less the saved batches.
- Each suggestion is whole batches of a saved recipe, and uses no more of any powder than its shortage plus its tolerance.
- The weight that it explains is exact. No number of batches that fits explains more, and any smaller number explains less.
- While a count is in review, a saved recipe is suggested, once, if a batch of it fits and one of its powders is missing, unless it's set aside. One that's set aside is never suggested. There's no suggestion or combination for a count that isn't in review.
- The most weight comes first, and of two that explain the same, the one that uses less tolerance. That any other tie goes by name is only tested.
- A suggestion is marked just when its recipe records a change since that count was started.
- A combination is whole batches of saved recipes that aren't set aside, with the same marks as their suggestions. Its weight is exact, and is more than the first suggestion's.
- Together its batches use no more of any powder than its shortage plus its tolerance. That's checked on every call, and that the search never fails the check is only tested.
- Unless the review says that the search stopped early, no combination that fits explains more than the first thing that it offers, leaving out recipes that are set aside. When it stops early, what it has found by then, and how ties are settled are only tested.

About a manager's decisions (src/decisions.stet):
- A decision from a screen that has missed another decision or a hand-in is refused, and so is one from a screen of another count that had the same month. So is a batch whose recipe has different weights, or a different mark, from those that were shown.
- An up-to-date manager who never handed the count in can accept any number of batches up to what's suggested, take one back, or close the count. Any up-to-date manager can return it, with a reason and any of its powders ticked.
- A return keeps every weight, and marks just the ticked powders "Weigh again". Which ones start ticked, and that the history names them, are only tested.
- No more batches are accepted than are suggested.
- Accepting saves exactly the batches that were asked for, beside those that were there, and adds exactly their ingredients to what's been used. They get the mark if their suggestion had it, and otherwise don't.
- A combination is accepted whole or not at all, and only by such a manager. Each of its recipes becomes a batch, with the name, number, weights and mark that were shown, in the order shown. It's refused if one of them has been removed or set aside, or has recorded an edit since. That every edit is recorded, that the order is by name, and that a combination that's offered can be accepted are only tested.
- Such a manager, and nobody else, can set aside a recipe that's as they saw it and has no accepted batch, or put one back. That changes no batch and no other recipe. What's set aside stays so when batches are accepted or taken back, and when the count is returned, moved or closed.
- Taking a batch back removes that one and no other, and closing a count keeps them all. A batch that's taken back, or whose count is returned, stays on record with its mark.
- Any up-to-date manager can move a count that's in review, and just to another month that has begun and is later than every other count's. When a month begins is only tested.
- A moved count keeps its weights, stage, batches and history, and gains one line, with who, when and both months. The month that it left has no count, and whoever handed it in still can't settle it.

About weighing again (src/weighing.stet):
- Typing or pasting weights clears a powder's mark just if that leaves it with a counted weight, and not the one that was handed in. Neither brings a mark back.
- "Same weight" is accepted just from a storekeeper whose screen shows that count's latest return, for a powder that's still listed and still has that weight. It clears that mark, and changes nothing else on the count.

About every change that the server can save (src/state.stet). These are also checked as each change is made:
- Within a count, no missing powder is explained twice, and a returned count has no accepted batches.
- A newly accepted batch is a whole number, at least one, of a recipe that's saved at the time, with exactly its weights. It's marked just when that recipe records a change since the count was started.
- No change leaves a recipe both set aside and with an accepted batch on the same count, if it wasn't so already.
- A recipe that's added, or given other powders or weights, records which count had last been started. No other edit changes that record.
- Each new count has a higher number than any before it, and keeps it. Counts from before this was added all have 0.
- A change of tolerance while a count is open adds a line to its history, with the manager, the powder's name and both tolerances. The line's time, and that no other edit adds one, are only tested.
- A count is handed in with a line for every powder and no others. Each has the two weights that were entered, and that powder's name and tolerance.
- A count isn't handed in while a powder that's still listed is marked "Weigh again". A manager changes those marks only by returning a count that's in review, and so can't confirm a weight.
- A powder that has a weight on the open count isn't removed.
- Only one count is open at a time.
- What was handed in stays as it is until it's returned, a closed count never changes, and a history is only added to, unless its count is discarded before the hand-in. A count takes all of that with it when it's moved.
- A count is only returned from review, and one that has been handed in never becomes one that can be discarded.
- Every decision adds to the history, and a hand-in's line there names whoever handed it in. That a decision's line names the right manager is only tested.
- Only a manager changes powders or recipes, or decides on a count. A manager never changes a count's weights.
- Nobody accepts a batch or the losses, or sets a recipe aside or puts one back, on a count that they ever handed in. That goes by account, and says nothing of who typed the weights.

Those cover this build's changes, and take the store's word for what it saves. Of rows that an earlier release saved, only the first line is checked, at the start. The three lines about an open count find it by an index, as the code does, and that the index lists every open count is only tested.

About what a storekeeper can learn (src/privacy.stet and src/access.stet):
- Only a manager's call, or the store's rules, can unwrap a saved recipe or batch.
- Whatever recipes and batches are saved or set aside, a storekeeper gets the same reply or refusal from each query about counts, powders, recipes or their own account. Starting, weighing, pasting, confirming, discarding and handing in give the same answer too, and save the same count.
- Accepting a batch, setting a recipe aside or undoing either also adds to the count's history. That makes no difference to the sheet, the history or the count's summary that a storekeeper sees. That it makes none to their other calls is only tested.

These cover the calls that privacy.stet lists. They say nothing of timing. That a manager's call doesn't copy a secret to where a storekeeper can read it is only tested, and so is that a storekeeper's open page is sent nothing when a batch or a combination is accepted, or a recipe is saved or set aside.

## What's only tested
`stet test --thorough --scripts` runs the tests.
- That a storekeeper can't tell, by any export, that a recipe was added or changed, that a recipe was set aside or put back, that a batch or a combination was accepted, that a batch was taken back, or that a returned or moved count had one. A test fails if a new export is left out.
- That the search finishes when at most 100,000 combinations fit, settles ties as NOTES.md says, and on stopping early is no worse than the suggestions and has no needless batch. It's compared with a slow model.
- That the server answers a review of 500 recipes within two seconds (test/large_reviews.mjs). The page was timed by hand, and opened within a second with up to 15 powders in each recipe, and in about two with 41. It draws the first twelve suggestions at once, and with 500 the rest follow over a few seconds.
- That a count with no marks left can be handed in, that a refusal names a marked powder, and that a return of 505 powders works (test/large_reviews.mjs).
- People acting at once, lost replies, crashes and restarts.
- The wording of a history's lines, and that a manager's history and page show each mark.
- Which months can be counted or are offered for a move, that a weight is saved as it was typed, and that a complete count can be handed in.
- Refusing a hand-in, a paste or an edit from an out-of-date screen.
- Signing in, invitations, and who may call what, apart from the above.
- Everything on the page, including its totals, the powders that a combination leaves outside their tolerance, pasting, the corrections file and the twelve-count summary, and that a mistyped weight stops the hand-in. The server can't see such a weight, so it doesn't stop a colleague, or another device.

## The code
- share/matching.stet tries recipes against shortages. Start there. matching_rules.stet says what its answers have to be.
- src/combinations.stet finds the best combination, by counting through them in trials.stet. combination_rules.stet says what its answer has to be, and trial_proofs.stet why it is.
- src/ is the server. state.stet has what's saved and its rules, access.stet says who may do what, weighing.stet is the storekeepers' side, and reviews.stet and decisions.stet are the managers'.
- site/ is the page, which starts in site/src/app.stet.

The page uses Stet's look, data table, dialogs, menus, toasts and combobox. It leaves out the data table's `grid`, since storekeepers count on phones, where a plain field with a number pad is easier than a cell cursor, and since pasting by position could put a weight on the wrong powder. It leaves out tabs and tooltips so that a whole review shows on one page, which can be printed. It leaves out a loop's `row_height` for the suggestions, since that doesn't work in a grid. A return's powders are plain tick boxes, and not a `MultiSelect` or a data table's selection, so that every powder shows without a search and the form sends the ticks itself.

## Putting it online
Stet's pages are experimental, and `stet doc KNOWN.pages` lists their known bugs.

For a hosting service, run `stet release --verify --target x86_64-linux-gnu` and then `stet deploy docker`, which adds a Dockerfile and out/backup. Ship everything in out/, and give it these settings. `stet doc DEPLOY BACKUPS` has the rest.
- HOST=0.0.0.0 serves other machines, and PORT is 8080 by default. HOSTS lists the names that people call it by, separated by commas, such as notes.example.com or a router's nas.lan or nas.fritz.box. The server refuses any other, apart from an address or a local name such as localhost.
- STET_BEHIND_PROXY=https says that a proxy in front of it handles TLS. With no proxy, as on a local network, set it to `none`. Passwords and cookies then travel unencrypted.
- DATA is the folder that it saves in, which has to be on a disk that lasts. After the first start, set DATA_THERE=1, so that it won't start empty if that disk is missing. Back it up with `out/backup --from FOLDER --to NEW_FOLDER`, and never with cp.
- ADMIN_EMAIL and ADMIN_PASSWORD add an admin. Use an address that's yours, since its mail can reset the password. If no admin can sign in, a new address adds another.
- SMTP is the mail relay's HOST:PORT, and SMTP_LOGIN is user:password@HOST if it needs a login. MAIL_FROM is the sender's address, and SITE_URL is where a mail's links lead.

Data from an earlier release opens as it is. Once this one has saved a recipe or a count, going back needs a backup.
