# Notes

## Open questions
There are none. The owner has settled the earlier ones, which are under "Decided".

## Rules that must always hold
Who may see and do what:
- Only people who were invited can sign in, and a visitor sees nothing.
- A **storekeeper** starts a count, enters its weights and hands it in. They see the powders, every count's weights, why a count was returned, and which powders to weigh again.
- A storekeeper never sees a recipe, a suggestion, an accepted batch or the losses that are left after one, and can't tell that a recipe was changed or set aside, or that a combination was accepted.
- A **manager** sees everything, keeps the powders and recipes, decides on counts, and invites, disables and enables storekeepers. A manager never enters, changes or confirms a weight.
- An **admin** is a manager who also gives out roles.
- Nobody accepts a batch, a combination or the losses, or sets a recipe aside or puts one back, on a count that they ever handed in, even after a promotion, and even if it was moved, or was returned and someone else handed it in again.

Suggestions:
- A suggestion, or a batch that's accepted, is a whole number of batches, at least one, of one saved recipe.
- A suggestion never uses more of any powder than its shortage plus the weighing tolerance.
- The suggestion that explains the most missing weight comes first.
- An accepted batch comes off the shortages before anything else is suggested.
- No missing powder is explained twice: together, a count's accepted batches never use more of a powder than its shortage plus the tolerance.
- A decision that's made on an out-of-date screen is refused, even if another count has since taken that screen's month. A move is a decision, and so is setting a recipe aside or putting it back.
- A combination is accepted whole, exactly as it was shown, or not at all. With the batches already accepted, it never uses more of a powder than its shortage plus the tolerance.
- Unless the page says that the search stopped early, nothing that fits explains more than the first thing that it offers, leaving out recipes that are set aside.
- A recipe that's set aside isn't suggested, is in no combination, and has no accepted batch on that count.

Counts:
- A month has at most one count, and only one count is open at a time, so two months can't both be explaining the same shortage.
- A count is handed in only when every powder has both of its weights, and with exactly those weights and each powder's tolerance.
- What was handed in doesn't change, unless a manager returns the count.
- A powder that has been handed in can't leave that count.
- No edit of a weight is dropped in silence, and a weight is saved only to the count whose sheet it was typed on.
- A returned count has no accepted batches, since its weights may change.
- A returned count isn't handed in until a storekeeper has weighed again, or confirmed, every ticked powder that's still on it.
- A closed count never changes, and nor do its batches.
- A count's history is only ever added to, and has every hand-in and every decision.
- If a powder was renamed or its tolerance changed while a count was open, or a batch was accepted from a recipe that had changed since its start, a manager can always see that on the count.
- Moving a count changes only its month, and adds to its history.

## Decided
- Book weights come from a stock book that's kept elsewhere. Storekeepers copy them onto the count, and a closed count lists the corrections to post there. If nobody posts them, the same batches can be accepted again next month.
- Only managers can download the corrections file. It has each batch's name and weights, so a manager posts it.
- Each powder has its own weighing tolerance, and all of a count's batches share it.
- The shortage of a powder that's over its book weight is less than nothing, so a surplus uses up the tolerance.
- A manager is kept from counting only by account, and may invite storekeepers. Every manager can see the list of accounts.
- Someone who entered weights, but didn't hand them in, may settle that count once promoted.
- One storekeeper's unsaved weight doesn't stop another's hand-in.
- Storekeepers may not see recipes, since whoever knows one could make a theft look like a forgotten batch.
- A manager may change a tolerance or a recipe while a count is open, and may move a count to another month. Each shows on the count, as the rules below say.
- A count can be discarded until its first hand-in, even if its history has a rename or a change of tolerance. That history goes with it, and the next count starts with no such line and no marked recipes.
- Adding a powder during a count isn't a change of tolerance, and adds no line. So one that has no weight yet, and is in no recipe, can be removed and added again with a looser one.
- Emptying a marked powder's counted weight and typing the old one again isn't weighing it again, so the mark stays.
- "Same weight" is refused while the counted weight is empty.
- A return's starting ticks ignore accepted batches. Ticks that followed them would tell storekeepers what had been accepted.

## Other rules
- Weights are in kilograms, to the gram, and at most 1,000,000 kg.
- No two powders share a name, and nor do two recipes, whatever their capitals.
- A powder can't be removed while a recipe uses it, or while it has a weight on the open count. Nor can one that has been on any hand-in of the open count, even if its weights are now empty. The refusal says that it can go once the count is closed.
- On a count that was returned under an earlier release, any powder that has ever had a weight there is taken to have been handed in, until the next hand-in.
- A suggestion explains only what's missing. What it uses beyond a shortage doesn't raise its rank.
- Each recipe is suggested once, with the fewest batches that explain the most. One that explains nothing isn't suggested, and nor is one with a powder that wasn't counted.
- Of two suggestions that explain the same, the one that uses less tolerance comes first, and then they go by name.
- A combination is whole batches of one or more saved recipes. It fits if together they use no more of each of their powders than what's left of its shortage plus its tolerance, and it explains weight as a suggestion does.
- The best combination explains the most. Ties go to less tolerance used, then fewer batches in all, then more batches of whichever recipe comes first by name, and so on.
- A review shows it above the suggestions, just when it explains more than the first of them. It gives each recipe's batches and mark, the weight explained, and each powder that would still be outside its tolerance, short or over, by all that would be left of its difference from the book.
- A review highlights its combination, or the first suggestion if it shows none. The dialog for closing warns of the same one, with the weight that it could still explain.
- A suggestion names at most three of the other suggestions that accepting it would rule out, best first, and says how many more there are.
- Accepting a combination makes an ordinary accepted batch of each recipe, in order of name. Each has its own mark and history line, and can be taken back alone.
- A combination is refused if one of its recipes has been removed, or given another name, color, powder or weight, since it was shown, even if that was changed back. A change to any other recipe doesn't stop the server from accepting it.
- A review opens within two seconds, even with 500 recipes. The search for a combination finishes whenever at most 100,000 fit. If it stops early, the page says that there may be a better one, even if it shows none.
- What a search that stopped early has found explains at least as much as accepting the first suggestion again and again would, and has no batch that adds nothing. The same weights, batches and recipes always give the same answer.
- Whoever may accept a batch can set a recipe aside as "Not mixed" while the count is in review, unless it has an accepted batch there, and can put it back. Each adds a history line that only managers see.
- A recipe stays aside through a return, a move, and any edit or removal of it. Every manager sees it listed on the review, also once the count is closed. The next count starts with none.
- The list and the history give such a recipe the name that it had when it was set aside. While the count is in review, the list also says if it has since been renamed or removed, and it can still be put back.
- A count is for a month that has begun somewhere on Earth, and that's later than every other count's. Months may be skipped.
- The page offers the last twelve such months, but not one that has yet to begin in the device's time zone.
- Any manager may move a count that's in review, even if they handed it in, to another month that has begun and is later than every other count's. The page offers months as it does for a start, and offers no move if there are none.
- A move's line in the history has who, when and both months, and everyone sees it. The month that was left has no count, and can be counted under the usual rules.
- A storekeeper may discard a count until it's first handed in.
- All storekeepers share the open count. Until it's handed in, it follows the list of powders, and after that it keeps their names and tolerances as they were.
- Each change to a tolerance while a count is open adds a line to its history, which everyone sees: who, when, the powder's name as it was then saved, and both tolerances. It isn't a decision, so it doesn't put a review's screen out of date.
- So does each rename of a powder, even if only its capitals change: who, when and both names. An edit of both adds the rename first. A rename marks no recipe as changed.
- A suggestion is marked "Recipe changed during this count" if its recipe was added, or had its powders or weights changed, after the count was started. Changing it back doesn't clear that. A new name, color or order of powders isn't a change, and the mark changes no ranking.
- A batch that's accepted from a marked suggestion keeps the mark for good, on the review and on its lines in the history, even if it's taken back. No other batch gains it. Recipes and batches that were saved before there were marks start unmarked.
- In a total, a surplus of one powder doesn't cancel a shortage of another, and a shortage within the tolerance still counts.
- A manager may accept fewer batches than were suggested. An accepted batch keeps its recipe's name and weights as they were.
- An accepted batch can be taken back until its count is closed.
- Returning a count takes a reason, and keeps its weights for the storekeepers to correct. Any manager may return one, even if they handed it in.
- The dialog for a return has a tick box for each powder that was handed in. Those that were outside their tolerance then, short or over, start ticked. The manager may change any tick, or leave none.
- A return's line in the history names the ticked powders in order of name, as they were called at the hand-in. Everyone sees it.
- On the returned count, everyone sees each ticked powder marked "Weigh again", and how many remain. Storekeepers may still correct any powder.
- That mark goes when a storekeeper saves another counted weight than was handed in, typed or pasted, or presses "Same weight". Changing the weight back doesn't bring it back. Emptying the field or changing the book weight doesn't clear it.
- It stays through a rename, a new tolerance and a restart. While one remains, a hand-in is refused, and the refusal names a marked powder. One whose powder was removed under an earlier release holds nothing up.
- Each return marks only its own ticks. A count that was returned before there were ticks has no marks.
- "Same weight" is refused from a screen of an earlier return or of another count, and if that powder now has another counted weight. A colleague's work on other powders doesn't stop it, and nor does their confirming the same one. It adds no line to the history.
- Everyone can read the notes that go with handing in, returning and closing.
- A weight that's mistyped or not yet saved stops its storekeeper from handing in from any tab of that browser, until it's mended or discarded. Its row stays in view through a search, and its text is kept on the device through a reload.
- If a count is handed in without a storekeeper's unsaved weight, its page shows them a notice that says so, until they discard what they typed. The weight stays with its count through a move, and is never put into another count's field.
- On a count from before counts were numbered, such a weight may be listed in place of being back in its field. Saving a weight in that field mends it.
- A weight or a paste that arrives after its count was discarded or moved is refused, even if another count has the month. A dialog that's open on such a count closes, and what was typed in it is quoted.
- If a count is discarded with a storekeeper's weight unsaved, every screen tells them that it wasn't saved, until they discard what they typed.
- A weight's field takes no edit while that weight is being saved. Typing, deleting, cutting or pasting there gets a notice at once, which names the field and stays until it's dismissed.
- A weight whose save failed, or that came back after a reload, waits for its Save button.
- Escape or a click beside a dialog asks before it throws away typing. Its Cancel button doesn't.
- Pasted weights are matched to powders by name. A line that can't be read is listed and left out, and that includes a number with a comma. It also includes one such as 1.250 if the browser's language groups thousands with a point.
- A manager's first screen adds up the last twelve closed counts. Its list of powders leaves out any loss that was within the tolerance, and it gives the total of those if there are any. A surplus doesn't reduce that.
