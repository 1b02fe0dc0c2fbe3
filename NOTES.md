# Notes

## Rules that must always hold
Who may see and do what:
- Only people who were invited can sign in, and a visitor sees nothing.
- A **storekeeper** starts a count, enters its weights and hands it in. They see the powders and every count's weights. They never see a recipe, a suggestion, an accepted batch or the losses that are left after one, and can't tell that a recipe was changed or set aside, or that anything was accepted.
- A **manager** sees everything, keeps the powders and recipes, decides on counts, and invites, disables and enables storekeepers. A manager never enters, changes or confirms a weight. An **admin** is a manager who also gives out roles.
- Nobody settles a count that they ever handed in, even after a promotion, a move, or someone else's hand-in. To settle is to accept or take back batches, set a recipe aside or put one back, or accept the losses.

Explaining a shortage:
- A suggestion or an accepted batch is a whole number of batches, at least one, of one saved recipe. A combination is several of those, and is accepted whole, exactly as it was shown, or not at all.
- No missing powder is explained twice. An accepted batch comes off the shortages before anything else is suggested, and what's accepted or offered never takes the total use of a powder past its shortage plus its tolerance.
- The suggestion that explains the most comes first. Unless the page says that the search stopped early, nothing that fits explains more than the first thing that it offers, leaving out recipes that are set aside.
- A recipe that's set aside isn't suggested, is in no combination, and has no accepted batch on that count.
- A decision from an out-of-date screen is refused, even if another count has since taken that screen's month.

Counts:
- A month has at most one count, and only one count is open at a time.
- No edit of a weight is dropped in silence, and a weight is saved only to the count whose sheet it was typed on.
- A count is handed in only when every powder has both weights, and with exactly those weights and each powder's name and tolerance. None of that changes unless the count is returned, and a powder that has been handed in can't leave it.
- A returned count has no accepted batches. It isn't handed in while a listed powder is still to weigh again.
- A closed count never changes, and nor do its batches. A move changes only a count's month, and adds to its history.
- A count's history is only added to, and has every hand-in and every decision.
- A manager can always see on a count that a powder was renamed or its tolerance changed while it was open, or that a batch came from a recipe that had changed since its start.

## Other rules
People:
- The bar on settling goes by account, and managers may invite storekeepers, so every manager can see the list of accounts. Someone who entered weights, but didn't hand them in, may settle that count once promoted.
- Everyone sees the notes on a hand-in, a return and a closing, and every line of a history but those about batches and recipes.

Powders and recipes:
- Weights are in kilograms, to the gram, and at most 1,000,000 kg. No two powders share a name, and nor do two recipes, whatever their capitals.
- A powder can't be removed while a recipe uses it. If the open count is what keeps it, the refusal says that it can go once that's closed. On a count that an earlier release returned, any powder that has ever had a weight there counts as handed in, until the next hand-in.
- The line for a rename, even of capitals alone, or for a new tolerance has who, when, and both values. An edit of both adds the rename first, and the tolerance's line has the new name. Adding a powder adds no line, so one that can be removed can be added again with a looser tolerance.
- Changing a recipe back doesn't clear its warning. A new name, color or order of powders gives none, nor does renaming a powder, and a warning changes no ranking. Recipes and batches from before there were warnings start with none.
- An accepted batch keeps for good the name, weights and warning that its recipe had then, on the review and in the history.

Counting:
- A count is for a month that has begun somewhere on Earth, and that's later than every other count's. Months may be skipped, and one that a move has left can be counted again. For a start or a move, the page offers those of the last twelve months that have begun in the device's time zone, and offers no move if there are none. A move's line in the history has who, when and both months.
- All storekeepers share the open count, which follows the list of powders while they have it. Any of them may discard it until its first hand-in. Its history goes with it, and the next count starts with no warnings.
- Pasted weights are matched to powders by name. A line that can't be read is listed and left out. That includes a number with a comma, and one such as 1.250 if the browser's language groups thousands with a point.
- Escape or a click beside a dialog asks before it throws away typing. Its Cancel button doesn't.

Unsaved weights:
- A weight that's mistyped or not yet saved stops the hand-in from any tab of that browser, until it's mended or discarded. It stays in view through a search, and on the device through a reload. After a reload or a failed save, it waits for its Save button.
- It stays with its count through a move, and is never put into another count's field. On an unnumbered count it may be listed in place of being back in its field, and saving a weight in that field mends it.
- If its count is handed in without it, that count's page has a notice, and if its count is discarded, every screen does. Each stays until what was typed is discarded.
- A weight or a paste that arrives after its count was discarded or moved is refused. A dialog that's open on such a count closes, and what was typed in it is quoted.
- A field takes no edit while its weight is being saved. Trying gets a notice at once, which names the field and stays until it's dismissed.

Reviewing:
- Each powder has its own tolerance, which all of a count's batches share, and which a surplus uses up. Batches explain only what's missing, and a recipe with a powder that wasn't counted doesn't fit.
- In a total, a surplus of one powder doesn't cancel a shortage of another, and a shortage within the tolerance still counts.
- A suggestion names at most three of the others that accepting it would rule out, best first, and says how many more there are.
- Ties between combinations go to less tolerance used, then fewer batches in all, then more batches of whichever recipe comes first by name, and so on. A search that stops early explains at least as much as accepting the first suggestion again and again would, and has no needless batch. The same weights, batches and recipes always give the same answer.
- A combination is shown above the suggestions, with each powder that it would leave outside its tolerance, by all that's left of its difference. It's highlighted, or the first suggestion is if there's none, and the dialog for closing warns of the same one. The page says that a search stopped early even if it shows no combination.
- Accepting a combination makes an ordinary batch of each recipe, in order of name, which has its own history line and can be taken back alone. It's refused if one of those recipes has been removed, or given another name, color, powder or weight, even if that was changed back. A change to another recipe doesn't matter.
- A recipe with no accepted batch can be set aside for one count. It stays aside, under the name that it had then, through any edit or removal, and is still listed once the count is closed. Until then the list says if it has been renamed or removed, and it can be put back.
- A manager's first screen adds up the last twelve closed counts. Its list of powders leaves out any loss that was within the tolerance, and it gives the total of those if there are any. A surplus doesn't reduce that.

Weighing again:
- A return may ask for any of the powders that were handed in, or none. Those that were outside their tolerance, short or over, start ticked. That ignores accepted batches, which it would otherwise give away.
- The history names those powders in order, as they were called at the hand-in. Everyone sees "Weigh again" beside each, and how many remain, and a refused hand-in names one. Storekeepers may still correct any powder.
- A powder is still to weigh again after a rename, a new tolerance or a new book weight, or if its counted weight is emptied and typed again as it was. Once it has had another weight, changing that back doesn't matter. Each return starts afresh, and one from before powders could be chosen asks for none.
- "Same weight" is refused while the counted weight is empty. A colleague's work on other powders doesn't stop it, and nor does their confirming the same one. It adds no line to the history.
