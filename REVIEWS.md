# Reviews

## 8 January 2027, a second review, of 85a4c9c
This looked where the review below didn't. The code is the same, so that review's bug and questions still stand. Two smaller bugs were found, both in the weight fields.

### Bug: Backspace is ignored while a weight is being saved, so a correction saves the wrong weight
**Input.** On the built server, in Chromium, with replies taking a second, as they may on a phone in a store:
1. Sam types 45 as Clay's counted weight, and presses Enter. He sees that he meant 46.
2. Half a second later he presses Backspace. After another 0.8 seconds, when the save has ended, he types 6 and leaves the field.

**Right answer.** 46 kg is saved, as it is with the same keys on a fast connection. Or else the page says that it missed a key, as it does if the 6 also comes during the save.

**What it did.** It saved 456 kg, with no notice, in all four tries. In three of them the count was then handed in with that weight. The same happens if he leaves the field by Tab and clicks back into it. Likewise 455, Enter, Backspace and Tab leaves 455 saved, in place of 45.

Someone who's watching can catch it: the field's text is dimmed during the save and shows the wrong weight afterward, and the dialog for handing in names the largest difference.

### Bug: a move loses the notice of an unsaved weight, on a count that was started under an early release
This needs a count that was started before counts were numbered, and is still open after the upgrade.

**Input.**
1. On a build of d89f04c, Sam starts January's count and fills it in. He then mistypes Clay's counted weight as "19x".
2. The server is upgraded to this build, he reloads, and the count is handed in from another device. His page rightly says that it was handed in without "19x".
3. A manager moves the count to December, and Sam opens it there. The manager then returns it.

**Right answer.** December's page has the notice, and after the return the mistyped weight stops his hand-in. NOTES.md says that it "stays with its count through a move". That's what happens if the count was started on a build of 6e993e8.

**What it did.** December's page had no notice. After the return, Clay showed its old weight, and "Hand it in" was enabled.

### Too small to count as bugs
- When a count is moved, a colleague who has it open is told "There's no count for that month", and not where it went. A note that they were typing is quoted back to them.
- Escape closes a recipe's dialog without asking if the only edit was to take a powder out.
- With 500 suggestions of 41 powders each, accepting a batch or taking one back takes 3 to 4 seconds to show. With 6 or 14 powders each it takes about a second.

### What else was tried, and held
- Accounts: a manager inviting an address that's taken or that outranks them, used links, a disabled person's link, and two admins demoting each other at once, 20 times.
- A manager who was demoted with recipes and a review open, who then pressed Back or repeated an earlier call. A session that ended over a typed weight, after which a colleague signed in.
- Two managers editing one recipe in six ways, and a return's ticks through a colleague's decision and a restart.
- Upgrading from d89f04c and 6e993e8 with a batch accepted. Going back was refused, and lost nothing. The server also refused to start with its saved data cut short.
- Accepting a combination of 500 recipes in Chromium. Each powder's lines in the corrections file added up to its difference, in files of up to 20,000 lines.
- The first screen's summary after 14 closed counts, against a separate model, and that screen left open into a new month.
- Pastes with stray quotes, headings and mixed separators, and a paste over a colleague's newer weight.

`stet release` passed. Its `--verify`, `stet deploy docker` and so `out/backup` couldn't be tried, since they need Stet's extra tools, which weren't installed.

## 8 January 2027, of e5b27d6
One bug was found. It needs a bad connection at an unlucky time.

### Bug: a typed weight can be saved into another count that has taken its month
**Input.** On the built server, in Chromium:
1. Sam starts January's count, and Sue opens it. Her connection drops.
2. She types 70 as Clay's counted weight and leaves the field. The page keeps trying to save it.
3. Sam fills in every weight, with Clay at 1,999, and hands in. A manager moves the count to December and closes it. Sam starts a new count for January.
4. Sue's connection comes back while her page is still trying, which it does for 30 seconds.

**Right answer.** The new count's Clay stays empty, and December's page tells Sue that it was handed in without her 70. NOTES.md says that an unsaved weight gets that notice, "stays with its count through a move, and is never put into another count's field". That's what happens after a longer outage.

**What it did.** It saved 70 kg as Clay's counted weight on the new count, and December's page had no notice. So a weight from the old count passes for a new weighing.

There are two other ways to get a weight into the wrong count:
- In step 3, Sam just discards the count and starts January again. The new count gets the 70, though the dialog said that other people's weights would be lost.
- With no time limit, in a scene: Sue's screen stops updating, as in the ticket's case 6. Five minutes after step 3 she types 70 on the old count's sheet, and it's saved to the new one with no warning.

### For the owner to decide
Each was tried, and each is allowed by today's rules.
- **Should renaming a powder show on the open count?** A manager swapped the names of Silica and Cobalt before the weighing. Cobalt then had a tolerance of 0.5 kg in place of 0.01, and Clear was suggested for 8 kg of missing cobalt. The history had no line, and the suggestion wasn't marked "Recipe changed during this count".
- **Should a powder that has been handed in be removable from that count?** Tin was in no recipe, was 100 kg short, and was ticked on a return. A storekeeper emptied both of its weights, and a manager removed it. The count was handed in again 0 kg short. Only the return's line still names Tin, and nothing shows its weights or its removal.
- **Is a search that stops early good enough if some batches are tiny?** To the ticket's case 7, add two more powders that are each 3 kg short, and for each a recipe of 10 g. The search stops early, and offers 46 kg with 4 Clear in it, where 71.4 kg fits. The page says that it stopped, but the dialog for closing doesn't. Setting the tiny recipes aside is the way round.
- **Should a manager see who pressed "Same weight"?** It adds no line to the history, so after the next hand-in nothing says who vouched for a weight.

The gaps under "Decided" in NOTES.md aren't repeated here.

### Too small to count as bugs
- "In order of name" puts Émail after every unaccented name, and Frit 10 before Frit 9.
- "Ball clay" and the same name with two spaces can both be powders, and look alike on the page.

### What else was tried, and held
- 300 random counts on the built server, against a separate brute-force model of the first suggestion's weight and the best combination, with its ties. Two managers accepted each of the 109 combinations at once, and just one succeeded. What a storekeeper saw didn't change.
- 261 returns among those, with pastes, two storekeepers confirming at once, confirmations from a manager or for an earlier return, early hand-ins, and killing the server.
- Queries from a visitor and a storekeeper, and a storekeeper signing in after a manager in the same tab.
- In Chromium: double clicks on the decisions and on "Same weight", typing while a sorted row moves, a return dialog left open through another return, server outages of 20 to 100 seconds, and a phone's width.
- Odd names and numbers, typed and pasted, also in German and French browsers. Names that look like formulas in the corrections file.
- Printing a closed count of 150 powders, pasting 505 lines (0.6 s), and five reviews of 500 random recipes with up to 41 powders each (at most 0.2 s on the server).
