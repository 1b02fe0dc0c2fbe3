# Glaze Count

A monthly count of a pottery supplier's raw materials, which explains several shortages at once by finding the glaze that someone mixed and forgot to record.

Storekeepers enter each powder's counted weight beside its book weight, and hand the count in. The app tries every recipe in whole batches, and ranks them by how much of the shortage they explain. A manager accepts batches, and then accepts the rest as losses or returns the count. A closed count gives the corrections to post to the stock book. [NOTES.md](NOTES.md) has the rules.

Recipes share their base powders, so the first suggestion may take powder that went into another glaze. If batches of several recipes together explain more, the best such combination is shown above the suggestions, and one press accepts it. A manager who knows that a glaze wasn't made can set its recipe aside as "Not mixed".

**The search tries at most 100,000 combinations.** If no more than that fit, it finds the best. Otherwise it stops early, and the page says that there may be a better one. What it then offers explains at least as much as accepting the first suggestion again and again would. Accepting a batch or setting a recipe aside leaves fewer to try.

A manager who returns a count ticks the powders to weigh again. Each is marked on the sheet, and the count can't be handed in until a storekeeper has given it a different weight, or pressed "Same weight".

A count shows any powder that was renamed, or whose tolerance was changed, while it was open. It marks any batch whose recipe had been changed since its start. A manager can move a count that was handed in under the wrong month. A powder that has been handed in can't be removed until its count is closed.

**A manager has to post each count's corrections.** The file shows the recipes of the accepted batches, so don't pass it to a storekeeper. If the corrections aren't posted, the same shortage comes back next month, and the same batches can be accepted again. The app can't tell.

![A manager's review, with a combination of three recipes above the suggestions](docs/review.png)

## Starting it
It's written in Stet. Its tests and `stet run --watch` need Node 22.15 or later.

    ADMIN_EMAIL=you@example.com ADMIN_PASSWORD=choose-a-password stet run

1. Sign in at http://127.0.0.1:8080, and press **Load a sample**.
2. Under **People**, invite a storekeeper, since managers can't enter weights. The mail is printed in the terminal. Open its link in a private window.
3. As the storekeeper, start a count, paste in [docs/sample-count.txt](docs/sample-count.txt), and hand it in.
4. Review it as yourself. It hides two batches of Tenmoku and one of Floating Blue.

Admins give out roles, and can demote or disable each other.

## What's proved
`stet prove --thorough` proves these, for calls that return. They're all about the server. That the page shows what it's sent, and sends back what it showed, is only tested.

### What a manager is shown
These are in src/reviews.stet, against share/matching_rules.stet and src/combination_rules.stet. Batches *fit* if they use no more of any powder than what's left of its shortage, plus its tolerance.
- Every manager gets a review of any count that exists, and nobody else does. Its shortages come from the saved weights, less the accepted batches.
- Each suggestion is whole batches of a saved recipe, and fits.
- The weight that it explains is exact. No number of batches that fits explains more, and any smaller number explains less.
- While a count is in review, a recipe is suggested, once, if a batch of it fits and one of its powders is missing, unless it's set aside. One that's set aside is never suggested. A count that isn't in review has no suggestion or combination.
- The suggestion that explains most comes first, and of two that explain the same, the one that uses less tolerance. That any other tie goes by name is only tested.
- A suggestion, or a recipe in a combination, says "Recipe changed during this count" just when that recipe was added, or given other powders or weights, after the count was started.
- A combination is whole batches of saved recipes that aren't set aside. The weight that it explains is exact, and is more than the first suggestion's.
- A combination fits. That's checked on every call, and that the search never fails the check is only tested.
- Unless the review says that the search stopped early, no combination that fits explains more than the first thing that it offers, leaving out recipes that are set aside. When it stops early, what it has found by then, and how ties are settled are only tested.

### A manager's decisions
These are in src/decisions.stet, and are about a count that's in review.
- A decision is refused if its screen has missed another decision or a hand-in, or shows another count that had the same month.
- From an up-to-date screen, any manager can return the count or move it. Only one who never handed it in can accept or take back batches, set a recipe aside or put it back, or close the count.
- Such a manager can accept any number of a suggestion's batches, up to what's suggested and no more. That's refused if the recipe's weights, or its "Recipe changed" warning, aren't as they were shown.
- Accepting a suggestion saves exactly those batches, with the warning if it had one, and takes exactly their ingredients off the shortages. Earlier batches stay.
- A combination is accepted whole or not at all. Each of its recipes becomes a batch, with the name, number, weights and warning that were shown, in the order shown.
- A combination is refused if one of its recipes has since been removed, set aside or edited. That every edit is noticed, even one that was changed back, is only tested. So is that a combination that's offered can be accepted, and that its recipes are in order of name.
- Any accepted batch can be taken back, which removes that one and no other. Closing a count keeps them all. A batch that's taken back, or whose count is returned, stays on record with its warning.
- A recipe can be set aside if it's as it was shown and has no accepted batch, and can be put back. That changes no batch and no other recipe. It stays aside when batches are accepted or taken back, and when the count is returned, moved or closed.
- A return needs a reason, and may tick any of the count's powders. It keeps every weight, and marks just the ticked powders "Weigh again". Which ones start ticked, and that the history names them, are only tested.
- A count can be moved to any other month that has begun and is later than every other count's, and to no other. When a month begins is only tested.
- A moved count keeps its weights, stage, batches and history, and the history gains a line with who, when and both months. The month that it left has no count, and whoever handed it in still can't accept or close anything on it.

### Weighing, and weighing again
These are in src/weighing.stet.
- A typed or pasted weight changes no count but the one whose month and number it was sent with. That the page sends those of the sheet it was typed on is only tested.
- When typed or pasted weights are saved, a powder's "Weigh again" mark goes just if it now has a counted weight that differs from the one handed in. No mark comes back.
- "Same weight" is accepted just from a storekeeper whose screen shows that count's latest return, for a powder that's still listed and whose counted weight is the one being confirmed. It clears that mark, and changes nothing else on the count.

The proofs don't say that a typed or pasted weight is accepted, or is saved as it was given.

### Every change that the server can save
These are in src/state.stet, and are also checked as each change is made.
- No missing powder is explained twice: together, a count's accepted batches use no more of a powder than its shortage plus its tolerance. A returned count has no accepted batches.
- What's newly accepted is a whole number of batches, at least one, of a recipe that's saved at the time, with exactly its weights. It has the "Recipe changed" warning just when that recipe was changed after the count was started.
- No change leaves a recipe both set aside and with an accepted batch on the same count, if it wasn't so already.
- Adding a recipe, or giving it other powders or weights, counts as a change for that warning. No other edit sets or clears it.
- Each new count gets a number that no earlier one has had, and keeps it, so two counts of one month can be told apart. Counts from before there were numbers all have 0.
- Only one count is open at a time.
- A change of tolerance while a count is open adds a line to its history, with the manager, the powder's name and both tolerances. A rename adds one with the manager and both names, before any for the tolerance. The lines' times, that they put no review out of date, and that no other edit adds one are only tested.
- A powder that has a weight on the open count isn't removed. Nor is one that has been on any hand-in of that count, even if its weights have since been emptied. For a count that an earlier release returned, knowing which those were is only tested. So is that any other powder can be removed.
- A count is handed in with every listed powder and no others. Each has its two saved weights, its name and its tolerance.
- A count isn't handed in while a powder that's still listed is marked "Weigh again". A manager changes those marks only by returning a count that's in review, and so can't confirm a weight.
- What was handed in stays as it is until it's returned, and a closed count never changes. A history is only added to, unless its count is discarded before the hand-in. A move changes none of that.
- A count is only returned from review, and can never be discarded once it has been handed in.
- Every decision adds to the history, and a hand-in's line there names whoever handed it in. That a decision's line names the right manager is only tested.
- Only a manager changes powders or recipes, or decides on a count. A manager never changes a count's weights.
- Nobody accepts a batch or the losses, or sets a recipe aside or puts one back, on a count that they ever handed in. That goes by account, and says nothing of who typed the weights.

These cover this build's changes, and take the store's word for what it saves. Data from an earlier release is checked when the server starts, but only against the first rule. The rules that speak of an open count rely on an index to find it, and that the index misses none is only tested.

### What a storekeeper can learn
These are in src/privacy.stet and src/access.stet.
- Only a manager's call, or the checks on each change, can read a saved recipe or batch.
- Whatever recipes and batches are saved or set aside, a storekeeper gets the same reply or refusal when they ask about counts, powders, recipes or their own account. Starting, weighing, pasting, confirming, discarding and handing in give the same answer too, and save the same count.
- Accepting a batch, setting a recipe aside or undoing either also adds to the count's history. That makes no difference to the sheet, the history or the count's summary that a storekeeper sees. That it makes none to their other calls is only tested.

These cover the calls that privacy.stet lists. They say nothing of timing, or of what a manager gives away in a note or a return's ticks, which everyone sees. That a manager's call doesn't copy a secret to where a storekeeper can read it is only tested. So is that a storekeeper's open page is sent nothing when a batch or a combination is accepted, or a recipe is saved or set aside.

## What's only tested
`stet test --thorough --scripts` runs the tests.
- That a storekeeper can't tell, by any export, that a recipe was added or changed, that a recipe was set aside or put back, that a batch or a combination was accepted, that a batch was taken back, or that a returned or moved count had one. A test fails if a new export is left out.
- That the search finishes when at most 100,000 combinations fit, settles ties as NOTES.md says, and on stopping early is no worse than the suggestions and has no needless batch. It's compared with a slow model.
- That the server answers a review of 500 recipes within two seconds (test/large_reviews.mjs). The page was timed by hand, and opened within a second with up to 15 powders in each recipe, and in about two with 41. It draws the first twelve suggestions at once, and with 500 the rest follow over a few seconds.
- That a count with no marks left can be handed in, that a refusal names a marked powder, and that a return of 505 powders works (test/large_reviews.mjs).
- That an edit of a weight during its save gets a notice at once, and that a weight which was left off a count, or whose count was discarded, gets one too. These were tried in Chromium, and in no other real browser.
- That counts which an earlier release left open work as NOTES.md says.
- People acting at once, lost replies, crashes and restarts.
- The wording of a history's lines, and that a manager's history and page show each mark.
- Which months can be counted or are offered for a move, that a weight is saved as it was typed, and that a complete count can be handed in.
- Refusing a hand-in, a paste or an edit from an out-of-date screen.
- Signing in, invitations, and who may call what, apart from the above.
- Everything on the page, including its totals, the powders that a combination leaves outside their tolerance, pasting, the corrections file and the twelve-count summary, and that a mistyped weight stops the hand-in. The server can't see such a weight, so it doesn't stop a colleague, or another device.

## The code
- share/matching.stet tries recipes against shortages. Start there. matching_rules.stet says what its answers have to be.
- src/combination_search.stet finds the best combination, by counting through them in trials.stet. combination_rules.stet says what its answer has to be, and trial_proofs.stet why it is.
- src/ is the server. state.stet has what's saved and its rules, access.stet says who may do what, weighing.stet is the storekeepers' side, and reviews.stet and decisions.stet are the managers'.
- site/ is the page, which starts in site/src/app.stet.

The page uses Stet's look, data table, dialogs, menus, toasts and combobox. It leaves out the data table's `grid`, since storekeepers count on phones, where a plain field with a number pad is easier than a cell cursor, and since pasting by position could put a weight on the wrong powder. It leaves out tabs and tooltips so that a whole review shows on one page, which can be printed. It leaves out a loop's `row_height` for the suggestions, since that doesn't work in a grid. A return's powders are plain tick boxes, and not a `MultiSelect` or a data table's selection, so that every powder shows without a search and the form sends the ticks itself.

## Putting it online
Stet's pages are experimental, and `stet doc KNOWN.pages` lists their known bugs.

For a hosting service, run `stet release --verify --target x86_64-linux-gnu` and then `stet deploy docker`, which adds a Dockerfile and out/backup. Ship everything in out/, and give it these settings. `stet doc DEPLOY BACKUPS` has the rest.
- HOST=0.0.0.0 serves other machines, and PORT is 8080 by default. HOSTS lists the names that people call it by, separated by commas, such as notes.example.com or a router's nas.lan or nas.fritz.box. The server refuses any other, apart from an address or a local name such as localhost.
- STET_BEHIND_PROXY=https says that a proxy in front of it handles TLS. With no proxy, as on a local network, set it to `none`. Passwords and cookies then travel unencrypted.
- DATA is the folder that it saves in, which has to be on a disk that lasts. After the first start, set DATA_THERE=1, so that it won't start empty if that disk is missing. Back it up with `out/backup --from FOLDER --to NEW_FOLDER`, and never with cp.
- ADMIN_EMAIL and ADMIN_PASSWORD add an admin. Use an address that's yours, since its mail can reset the password. If no admin can sign in, a new address adds another.
- SMTP is the mail relay's HOST:PORT, and SMTP_LOGIN is user:password@HOST if it needs a login. MAIL_FROM is the sender's address, and SITE_URL is where a mail's links lead.

Data from an earlier release opens as it is. Once this one has saved a recipe or a count, going back needs a backup. A page that was open during the upgrade can't save a weight until it's reloaded.

**On a count that was started before counts were numbered, a device knows an unsaved weight only by the month of the page where it was typed.** It takes the weight to be for the unnumbered count that has, or has had, that month. So one that's left over from a discarded unnumbered count of the same month is mistaken for that count's. It gets a notice there, and stops its storekeeper's hand-in until they mend or discard it, but it's never saved by itself.
