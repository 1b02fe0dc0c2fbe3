# Glaze Count

Glaze Count is a web app for a pottery supplier's monthly count of its raw materials. When several powders are short at once, someone may have mixed a glaze and forgotten to record it. The app finds that glaze.

Storekeepers enter each powder's counted weight beside its book weight, and hand the count in. The app suggests whole batches of the recipes that would explain the most, and the best combination of several if that explains more. A manager accepts the batches that were really mixed, and then closes the count or returns it to be weighed again. A closed count gives a file of corrections for the stock book, which is kept elsewhere. [NOTES.md](NOTES.md) has the detailed rules.

![A manager's review, with a combination of three recipes above the suggestions](docs/review.png)

## Making your first count
The app is written in Stet. Start it from this folder:

    ADMIN_EMAIL=you@example.com ADMIN_PASSWORD=choose-a-password stet run

1. Sign in at http://127.0.0.1:8080 with that address and password, and press **Load a sample**. It adds 14 powders and 7 recipes.
2. Under **People**, invite a storekeeper, since managers can't enter weights. The mail is printed in the terminal. Open its link in a private window, choose a password, and sign in.
3. As the storekeeper, press **Start the count** and then **Paste weights**. Paste in the text of [docs/sample-count.txt](docs/sample-count.txt), and press **Fill in 14 powders**. Then press **Hand in the count** and **Hand it in**.
4. In your own window, go to **Counts** and press **Review the count**. It's 86.092 kg short. The best combination is 1 batch of Floating Blue and 2 of Tenmoku, which explains 79.6 kg. That leaves Ball clay 6 kg short and Talc 1.2 kg over.
5. Press **Accept the combination**, and then **Accept the rest as losses**. The dialog asks "Accept 6.492 kg as losses?" and says "A surplus of 1.6 kg is accepted too." Press **Close the count**.
6. Press **Download the corrections**. You get a CSV file of 23 corrections, which include these:

| Powder | Reason | Change (kg) |
|-|-|-:|
| Nepheline syenite | 1 batch of Floating Blue | -11.800 |
| Potash feldspar | 2 batches of Tenmoku | -22.500 |
| Ball clay | Loss | -6.000 |
| Talc | Surplus | 1.200 |

Each powder's lines add up to its counted weight less its book weight.

## Warnings and limits
- **A manager has to post each count's corrections to the stock book.** Otherwise the same shortage comes back next month, and the same batches can be accepted again. The app can't tell.
- **Don't pass the corrections file to a storekeeper.** It shows recipes, and whoever knows one could make a theft look like a forgotten batch.
- **The search tries at most 100,000 combinations.** If more than that fit, it stops early, and the page says that there may be a better one. Accepting a batch, or setting a recipe aside as "Not mixed", leaves fewer to try.
- **A mistyped weight stops the hand-in only in its own browser.** The server can't see it, so it doesn't stop a colleague or another device.
- **Admins can demote or disable each other.**
- **On a count that was started before counts were numbered, a device knows an unsaved weight only by the month that it was typed under.** So one that's left over from a discarded unnumbered count of the same month is mistaken for this count's. It gets a notice, and stops its storekeeper's hand-in until they mend or discard it, but it's never saved by itself.

## What's proved
`stet prove --thorough` proves the following about the server, for calls that return. Batches *fit* if they use no more of any powder than what's left of its shortage, plus its tolerance.

**What a manager is shown** is proved in src/reviews.stet.
- Every manager gets a review of any count, and nobody else does. Its shortages are the saved ones, less the accepted batches.
- While a count is in review, a recipe is suggested just if a batch of it fits, one of its powders is missing, and it isn't set aside. It's suggested once, with the fewest whole batches that fit and explain the most, and with the exact weight that they explain.
- The suggestion that explains the most comes first. Of two that explain the same, the one that uses less tolerance does.
- A combination is whole batches of recipes that aren't set aside. Its weight is exact, and is more than the first suggestion's. That it fits is checked on every call.
- Unless the search stopped early, no combination of those recipes that fits explains more than the first thing that's offered.
- A recipe has the warning "Recipe changed during this count" just if it was added, or given other powders or weights, after the count was started.

**A manager's decisions** are proved in src/decisions.stet.
- A decision is refused if its screen has missed another decision or a hand-in, or shows another count that had the same month.
- Any manager can return or move a count that's in review. One who never handed it in can also accept or take back batches, set recipes aside or put them back, and close it.
- Such a manager can accept up to the suggested number of batches, and no more. Exactly those batches are saved, with any warning, and their ingredients come off the shortages.
- A combination is accepted whole and as it was shown, or not at all. Nothing is accepted from a recipe that's set aside, or that no longer is as it was shown.
- Taking a batch back removes just that one, and closing a count keeps them all. A batch that's taken back stays on record, and so does one whose count is returned.
- Setting a recipe aside or putting it back changes no batch and no other recipe. No other decision on the count changes which are set aside.
- A return needs a reason. It keeps every weight, and asks for just the chosen powders to be weighed again.
- A count can be moved just to another month that has begun and is later than every other count's. It keeps everything else, and its history says who moved it.

**Weighing** is proved in src/weighing.stet.
- A typed or pasted weight changes no count but the one that it was sent for.
- When weights are saved, a powder is no longer to weigh again just if its counted weight now differs from the one that was handed in.
- "Same weight" is accepted just from a storekeeper who sees the latest return and a listed powder's present weight. That powder is then no longer to weigh again, and nothing else on the count changes.

**Every change that the server saves** keeps the rules in src/state.stet, which are also checked as it's made.
- No missing powder is explained twice. Together, a count's accepted batches use no more of a powder than its shortage plus its tolerance, and a returned count has none.
- What's accepted is whole batches of a recipe that's saved at the time, with the right warning. No recipe comes to be both set aside and accepted on one count.
- Only one count is open at a time, and each new one gets a number of its own.
- A count is handed in with just the listed powders and their saved weights, and with none of them left to weigh again.
- What was handed in stays until it's returned, and a closed count never changes. A count that has been handed in can't be discarded.
- A powder isn't removed while it has a weight on the open count, or has been on any hand-in of it.
- Unless a count is discarded, its history is only added to. It has every decision, every hand-in with who made it, and every rename or change of tolerance while the count was open.
- Only a manager changes powders or recipes, or decides on a count. A manager never changes or confirms a weight, and no account settles a count that it ever handed in.

Those rules cover this build's changes, and take the store's word for what it saves. Data from an earlier release is checked when the server starts, but only against the first of them.

**What a storekeeper can learn** is proved in src/privacy.stet and src/access.stet.
- Only a manager's call, or the checks on each change, can read a saved recipe or batch.
- Whatever recipes and batches are saved, a storekeeper gets the same answers to the calls that privacy.stet lists, and saves the same count.
- The history's lines about batches, and about recipes that are set aside, make no difference to the sheet, history or summary that a storekeeper sees.

That says nothing of timing, or of what a manager gives away by a note or by choosing powders to weigh again.

## What's only tested
`stet test --thorough --scripts` runs the tests, which need Node 22.15 or later. Nothing in this list is proved.
- **The page** shows what it's sent, and sends back what it showed. Its totals, the corrections file and the summary of past counts are right, and pasting and unsaved weights work as NOTES.md says. Chromium is the only real browser that was tried.
- **The search** never fails its own check, stops early only past its limit, and is then no worse than the suggestions. It's compared with a slow model, which also covers its ties. Any last tie between suggestions goes by name, and a combination's recipes are in order of name.
- **The server is fast enough** to answer a review of 500 recipes within two seconds, and it can return a count of 505 powders (test/large_reviews.mjs). Timed by hand, the page opened such a review within a second with 15 powders in each recipe, and in about two with 41.
- **Good input is accepted.** A weight is saved as it was given, a complete count can be handed in, a combination that's offered can be accepted, and a powder that nothing keeps can be removed.
- **Other out-of-date screens are refused.** That covers a hand-in, a paste, an edit, and a combination whose recipe was edited and changed back.
- **The right months** can be counted or are offered for a move, from the time that each begins.
- **The history** has the right words and times, and no needless lines. It names the manager who made each decision, and the powders that a return asked for. A rename or a new tolerance puts no review out of date.
- **No other call gives a secret away.** No export lets a storekeeper tell that a recipe or a batch was touched, no manager's call copies one to where they can read it, and their open page is sent nothing when one changes.
- **The open count is always found,** which several proved rules rely on. A count that an earlier release left open still works, and keeps the powders that were handed in on it.
- **Signing in and invitations work,** and the remaining calls are refused to those who may not make them.
- **Saved data stays right** when people act at once, replies are lost, or the server crashes or restarts.

## The code
- share/matching.stet tries recipes against shortages, and is the place to start. src/combination_search.stet finds the best combination.
- src/ is the server. state.stet has what's saved and lists its rules, and access.stet says who may do what. weighing.stet is the storekeepers' side, and reviews.stet and decisions.stet are the managers'.
- site/ is the page, which starts in site/src/app.stet.

The page uses Stet's look, data table, dialogs, menus, toasts and combobox. It leaves out these parts:
- The data table's `grid` is harder on a phone than a plain field, and pasting by position could put a weight on the wrong powder.
- Tabs and tooltips would hide parts of a review, which has to print as one page.
- A loop's `row_height` doesn't work in the grid of suggestions. A review draws the first twelve at once, and the rest follow.
- A `MultiSelect` or a table's selection would suit a return less than plain tick boxes, which show every powder without a search, and which the form sends itself.

## Putting it online
Stet's pages are experimental, and `stet doc KNOWN.pages` lists their known bugs.

For a hosting service, run `stet release --verify --target x86_64-linux-gnu` and then `stet deploy docker`, which adds a Dockerfile and out/backup. Ship everything in out/, and give it these settings. `stet doc DEPLOY BACKUPS` has the rest.
- HOST=0.0.0.0 serves other machines, and PORT is 8080 by default. HOSTS lists the names that people call it by, separated by commas, such as notes.example.com or a router's nas.lan or nas.fritz.box. The server refuses any other, apart from an address or a local name such as localhost.
- STET_BEHIND_PROXY=https says that a proxy in front of it handles TLS. With no proxy, as on a local network, set it to `none`. Passwords and cookies then travel unencrypted.
- DATA is the folder that it saves in, which has to be on a disk that lasts. After the first start, set DATA_THERE=1, so that it won't start empty if that disk is missing. Back it up with `out/backup --from FOLDER --to NEW_FOLDER`, and never with cp.
- ADMIN_EMAIL and ADMIN_PASSWORD add an admin. Use an address that's yours, since its mail can reset the password. If no admin can sign in, a new address adds another.
- SMTP is the mail relay's HOST:PORT, and SMTP_LOGIN is user:password@HOST if it needs a login. MAIL_FROM is the sender's address, and SITE_URL is where a mail's links lead.

Data from an earlier release opens as it is. Back it up before an upgrade, since an older release may not open it once this one has saved a recipe or a count. A page that was open during an upgrade may have to be reloaded before it can save a weight.
