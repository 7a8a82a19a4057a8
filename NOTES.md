# Notes

## Open questions about the spec
None.

## Rules that must always hold
1. Every tray has two cups of one tea and one of the other, and each complete run of six trays uses all six serving orders once.
2. The pouring sheet and the scoring agree on which cup is odd, and no two cups share a code.
3. The tasting screen never reveals a tea or the running result. No screen, and no open report, as text or as CSV, reveals anyone's score.
4. In whatever order answers arrive, they're weighed as if they had been given one by one in tray order. A comparison stops at the first that reaches an evidence limit, or once all its trays are answered, and at no other time. Its limits, tray count and panel don't change once it has been prepared.
5. The report says that a difference was found only if the answers reached the upper limit.
6. A key answers a tray just when its number and codes are shown whole, unless the key was pressed before they were shown, during a save, or too soon after an answer (rule 7). An answer counts once, for the tray that the taster saw, and once the screen has acknowledged it, it's never lost or changed.
7. Keys that follow an answer without a second's break neither answer nor take another tray, unless Up or Down is among them.
8. The reason that the screen gives for not counting a key is true.
9. No warning hides a tray's number, its holder's name, or any of its codes or letters.
10. No tray is held by two tasters, nobody holds two or exceeds their share, and an answer is recorded only for its tray's holder.
11. Each saved answer has exactly one row in the CSV, which never disagrees with the pouring sheet or the final report. Printing it changes nothing in the comparison's file.

## Other rules
Preparing and ending:
- `new` never replaces a file, and a comparison that has run out of trays can't be extended.
- `new` compares the two teas' names ignoring case and spaces at the ends. To compare a tea with itself, as a control, give it two names. The other commands accept a file that has one name for both.
- Codes have three digits for up to 300 trays, and four above that. So that each cup has its own, a comparison has at most 3,000 trays.
- Percentages have at most one decimal place. Each risk is above 0 and below 50, and `--noticing` is above 0 and below 100.

The quiet second:
- A tray waits for it when the screen opens, after an answer, when a name is chosen, and after Ctrl-Z and `fg`. A paste counts as a key, and so does Esc where it doesn't go back. If the program is frozen or suspended meanwhile, the second starts again.
- If the program is frozen in any other way than by Ctrl-Z, as by `kill -STOP`, a tray that's up stays up, and a key that's pressed meanwhile answers it.
- A tray counts as shown once the terminal has taken it. Once paused output has held up a frame, keys act only when it resumes. The next tray comes up then, or a second later.
- The list's wait, once it's over, doesn't begin again until the next answer. Home, End and the page keys don't cut it short. There's none after Esc, unless that follows a cup's key without a second's break.

Saving:
- If a save fails, the screen says that the answer may not be saved. If that answer did reach the file, it's the one that counts. A screen waits at most 3 seconds for another screen to finish saving.
- A cup's key or Enter that's pressed during a save, or before the screen has shown how it went, does nothing, then or later. Other keys, such as Q and Ctrl-C, act once the save is over, so a screen whose own write is stuck closes only when that ends.
- If two screens show the same tray, the first answer counts, and the other taster is told that theirs didn't.
- The file has changed if its teas, limits, orders, codes or panel differ at all from those that the tray was served from. With no panel, so has a copy that lacks an earlier tray's answer, or that ended before this tray.

Small windows:
- A window that's too small only asks to be made larger, and takes no answer or name. The same tray then comes up again, after the quiet second.
- In a window of under 10 rows, a tray's question gives way to a warning. In a taller one, a long warning may cut the question short.
- A name of wide characters that doesn't fit across the window is cut short there.

With a panel:
- Its names all differ, ignoring case. Each is trimmed, and has 1 to 20 printable characters, counted as a reader sees them.
- The screen opens on the list even after the end, and returns there from the deciding answer. The closing screen comes up at the next name that's chosen, or cup that's keyed. For a cup, it adds that the key wasn't counted.
- Someone who has had their share is told that, even if no tray is free either.
- A released tray keeps its codes and order, and uses none of its last holder's share.
- A key from someone who no longer holds the tray isn't counted, and their screen says so and returns to the list. If they've taken that same tray again, a key on either screen counts. An older copy of the file, in which they don't hold the tray, looks like a release.
- Choosing a name takes a tray from whichever comparison the file holds then, and the answer has to go to that one.
- The list stays on the name that was last chosen. Its thanks or warning stays until the next name is picked out or chosen.
- If saving fails as a name is chosen, the screen says so and stays on the list. That tray may be held all the same, and a `release` that fails in its save may have freed one. The report shows which.
- An open report counts every saved answer, weighed or not. It lists each unanswered tray that has an answered one after it, with its holder, or as held by nobody.
- Answers for trays after the one where it ended are in nobody's score.

What's printed:
- The CSV has no byte-order mark, and its lines end with a line feed. A cell is quoted just when it has a comma or a double quote. With no answers, there's only the header.
- The exit code is 0 whatever the finding, 1 for trouble with the file or the terminal or for a refused `release`, 2 for a wrong command line, and 130 after Ctrl-C.
