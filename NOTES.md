# Notes

## Open questions
The brief is silent on these. Each has the answer that the app uses today.

- **Where do book weights come from?** From a stock book that's kept elsewhere. Storekeepers copy them onto the count, and a closed count lists the corrections to post there. If nobody posts them, the same shortage comes back next month, and the same batches can be accepted again. The app can't tell, unless it's also given deliveries and recorded batches.
- **Is there one weighing tolerance?** Each powder has its own, since cobalt isn't weighed on the same scale as silica.
- **Does each accepted batch get the tolerance afresh?** No. All of a count's batches share it, or enough small batches could explain powder that was never missing.
- **What's the shortage of a powder that's over its book weight?** Less than nothing, so a surplus uses up the tolerance.
- **Can a manager be kept from counting?** Only by account. A manager may invite storekeepers, so could invite a second address of their own. Every manager can see the list of accounts. The alternative is that only admins invite.
- **May someone who entered weights, but didn't hand them in, settle that count once promoted?** Yes. The app records who hands a count in, and not who typed each weight. It could record both, and bar them too.
- **May a manager loosen a tolerance while a count is open?** Yes, until the hand-in and again after a return, and the history doesn't show it. A loose one lets more batches fit, and keeps a loss out of the twelve-count summary. The alternative is to fix the tolerances when a count starts.
- **May a recipe that's written or edited during a review be accepted in it?** Yes, so a manager can write one that matches any shortage, and the history doesn't show that it's new. The alternative is to try only the recipes that were saved at the hand-in.
- **Who may read the corrections file?** Only managers can download it, but it has each batch's name and weights, so whoever posts it learns those recipes. The alternative is one total for each powder.
- **Should one storekeeper's unsaved weight stop another's hand-in?** It doesn't, since the server can't see it. Its author is shown what they typed afterward. The alternative is that each storekeeper signs the count off.
- **What if a count is handed in under the wrong month?** It stays there, and no earlier month can be counted. The alternative is to let a manager move it.
- **May storekeepers see recipes?** No. Recipes are the firm's secret, and whoever knows one could make a theft look like a forgotten batch.

## Rules that must always hold
Who may see and do what:
- Only people who were invited can sign in, and a visitor sees nothing.
- A **storekeeper** starts a count, enters its weights and hands it in. They see the powders, every count's weights, and why a count was returned.
- A storekeeper never sees a recipe, a suggestion, an accepted batch or the losses that are left after one.
- A **manager** sees everything, keeps the powders and recipes, decides on counts, and invites, disables and enables storekeepers. A manager never enters or changes a weight.
- An **admin** is a manager who also gives out roles.
- Nobody accepts a batch or the losses on a count that they ever handed in, even after a promotion, and even if it was returned and someone else handed it in again.

Suggestions:
- A suggestion, or a batch that's accepted, is a whole number of batches, at least one, of one saved recipe.
- A suggestion never uses more of any powder than its shortage plus the weighing tolerance.
- The suggestion that explains the most missing weight comes first.
- An accepted batch comes off the shortages before anything else is suggested.
- No missing powder is explained twice: together, a count's accepted batches never use more of a powder than its shortage plus the tolerance.
- A decision that's made on an out-of-date screen is refused.

Counts:
- A month has at most one count, and only one count is open at a time, so two months can't both be explaining the same shortage.
- A count is handed in only when every powder has both of its weights, and with exactly those weights and each powder's tolerance.
- What was handed in doesn't change, unless a manager returns the count.
- A returned count has no accepted batches, since its weights may change.
- A closed count never changes, and nor do its batches.
- A count's history is only ever added to, and has every hand-in and every decision.

## Other rules
- Weights are in kilograms, to the gram, and at most 1,000,000 kg.
- No two powders share a name, and nor do two recipes, whatever their capitals.
- A powder can't be removed while a recipe uses it, or while it has a weight on the open count.
- A suggestion explains only what's missing. What it uses beyond a shortage doesn't raise its rank.
- Each recipe is suggested once, with the fewest batches that explain the most. One that explains nothing isn't suggested, and nor is one with a powder that wasn't counted.
- Of two suggestions that explain the same, the one that uses less tolerance comes first, and then they go by name.
- A count is for a month that has begun somewhere on Earth, and that's later than every other count's. Months may be skipped.
- The page offers the last twelve such months, but not one that has yet to begin in the device's time zone.
- A storekeeper may discard a count until it's first handed in.
- All storekeepers share the open count. Until it's handed in, it follows the list of powders, and after that it keeps their names and tolerances as they were.
- In a total, a surplus of one powder doesn't cancel a shortage of another, and a shortage within the tolerance still counts.
- A manager may accept fewer batches than were suggested. An accepted batch keeps its recipe's name and weights as they were.
- An accepted batch can be taken back until its count is closed.
- Returning a count takes a reason, and keeps its weights for the storekeepers to correct. Any manager may return one, even if they handed it in.
- Everyone can read the notes that go with handing in, returning and closing.
- A weight that's mistyped or not yet saved stops its storekeeper from handing in from any tab of that browser, until it's mended or discarded. Its row stays in view through a search, and its text is kept on the device through a reload.
- A weight whose save failed, or that came back after a reload, waits for its Save button.
- Escape or a click beside a dialog asks before it throws away typing. Its Cancel button doesn't.
- Pasted weights are matched to powders by name. A line that can't be read is listed and left out, and that includes a number with a comma. It also includes one such as 1.250 if the browser's language groups thousands with a point.
- A manager's first screen adds up the last twelve closed counts. It leaves out any loss that was within the tolerance.
