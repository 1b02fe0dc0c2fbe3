# Notes

## Open questions
The owner has settled the earlier ones, which are under "Decided". These came up since, and each has the answer that the app uses today.

- **Should a count that has a tolerance change in its history still be discardable?** It is, until its first hand-in, and its history goes with it. The next count then starts with the new tolerance, no line about it, and no marked recipes, just as if the changes had been made between counts. The alternative is a log of every change, apart from the counts.
- **Is adding a powder during a count a change of tolerance?** No, so it adds no line. A powder that has no weight yet, and is in no recipe, can therefore be removed and added again with a looser one. Its loss still shows in the summary's total. The alternative is a line for each powder that's added or removed.

## Rules that must always hold
Who may see and do what:
- Only people who were invited can sign in, and a visitor sees nothing.
- A **storekeeper** starts a count, enters its weights and hands it in. They see the powders, every count's weights, and why a count was returned.
- A storekeeper never sees a recipe, a suggestion, an accepted batch or the losses that are left after one, and can't tell that a recipe was changed.
- A **manager** sees everything, keeps the powders and recipes, decides on counts, and invites, disables and enables storekeepers. A manager never enters or changes a weight.
- An **admin** is a manager who also gives out roles.
- Nobody accepts a batch or the losses on a count that they ever handed in, even after a promotion, and even if it was moved, or was returned and someone else handed it in again.

Suggestions:
- A suggestion, or a batch that's accepted, is a whole number of batches, at least one, of one saved recipe.
- A suggestion never uses more of any powder than its shortage plus the weighing tolerance.
- The suggestion that explains the most missing weight comes first.
- An accepted batch comes off the shortages before anything else is suggested.
- No missing powder is explained twice: together, a count's accepted batches never use more of a powder than its shortage plus the tolerance.
- A decision that's made on an out-of-date screen is refused, even if another count has since taken that screen's month. A move is a decision.

Counts:
- A month has at most one count, and only one count is open at a time, so two months can't both be explaining the same shortage.
- A count is handed in only when every powder has both of its weights, and with exactly those weights and each powder's tolerance.
- What was handed in doesn't change, unless a manager returns the count.
- A returned count has no accepted batches, since its weights may change.
- A closed count never changes, and nor do its batches.
- A count's history is only ever added to, and has every hand-in and every decision.
- If a tolerance was changed while a count was open, or a batch was accepted from a recipe that had changed since its start, a manager can always see that on the count.
- Moving a count changes only its month, and adds to its history.

## Decided
- Book weights come from a stock book that's kept elsewhere. Storekeepers copy them onto the count, and a closed count lists the corrections to post there. If nobody posts them, the same batches can be accepted again next month.
- Only managers can download the corrections file. It has each batch's name and weights, so a manager posts it.
- Each powder has its own weighing tolerance, and all of a count's batches share it.
- The shortage of a powder that's over its book weight is less than nothing, so a surplus uses up the tolerance.
- A manager is kept from counting only by account, and may invite storekeepers. Every manager can see the list of accounts.
- Someone who entered weights, but didn't hand them in, may settle that count once promoted.
- One storekeeper's unsaved weight doesn't stop another's hand-in.
- Storekeepers may not see recipes, since whoever knows one could make a theft look like a forgotten batch.
- A manager may change a tolerance or a recipe while a count is open, and may move a count to another month. Each shows on the count, as the rules below say.

## Other rules
- Weights are in kilograms, to the gram, and at most 1,000,000 kg.
- No two powders share a name, and nor do two recipes, whatever their capitals.
- A powder can't be removed while a recipe uses it, or while it has a weight on the open count.
- A suggestion explains only what's missing. What it uses beyond a shortage doesn't raise its rank.
- Each recipe is suggested once, with the fewest batches that explain the most. One that explains nothing isn't suggested, and nor is one with a powder that wasn't counted.
- Of two suggestions that explain the same, the one that uses less tolerance comes first, and then they go by name.
- A count is for a month that has begun somewhere on Earth, and that's later than every other count's. Months may be skipped.
- The page offers the last twelve such months, but not one that has yet to begin in the device's time zone.
- Any manager may move a count that's in review, even if they handed it in, to another month that has begun and is later than every other count's. The page offers months as it does for a start, and offers no move if there are none.
- A move's line in the history has who, when and both months, and everyone sees it. The month that was left has no count, and can be counted under the usual rules.
- A storekeeper may discard a count until it's first handed in.
- All storekeepers share the open count. Until it's handed in, it follows the list of powders, and after that it keeps their names and tolerances as they were.
- Each change to a tolerance while a count is open adds a line to its history, which everyone sees: who, when, the powder's name as it was then saved, and both tolerances. It isn't a decision, so it doesn't put a review's screen out of date.
- A suggestion is marked "Recipe changed during this count" if its recipe was added, or had its powders or weights changed, after the count was started. Changing it back doesn't clear that. A new name, color or order of powders isn't a change, and the mark changes no ranking.
- A batch that's accepted from a marked suggestion keeps the mark for good, on the review and on its lines in the history, even if it's taken back. No other batch gains it. Recipes and batches that were saved before there were marks start unmarked.
- In a total, a surplus of one powder doesn't cancel a shortage of another, and a shortage within the tolerance still counts.
- A manager may accept fewer batches than were suggested. An accepted batch keeps its recipe's name and weights as they were.
- An accepted batch can be taken back until its count is closed.
- Returning a count takes a reason, and keeps its weights for the storekeepers to correct. Any manager may return one, even if they handed it in.
- Everyone can read the notes that go with handing in, returning and closing.
- A weight that's mistyped or not yet saved stops its storekeeper from handing in from any tab of that browser, until it's mended or discarded. Its row stays in view through a search, and its text is kept on the device through a reload.
- If a count is handed in without a storekeeper's unsaved weight, its page shows them a notice that says so, until they discard what they typed. The weight stays with its count through a move, and is never put into another count's field.
- A weight whose save failed, or that came back after a reload, waits for its Save button.
- Escape or a click beside a dialog asks before it throws away typing. Its Cancel button doesn't.
- Pasted weights are matched to powders by name. A line that can't be read is listed and left out, and that includes a number with a comma. It also includes one such as 1.250 if the browser's language groups thousands with a point.
- A manager's first screen adds up the last twelve closed counts. Its list of powders leaves out any loss that was within the tolerance, and it gives the total of those if there are any. A surplus doesn't reduce that.
