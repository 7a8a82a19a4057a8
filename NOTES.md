# Notes

## Open questions about the spec
None.

## Rules that must always hold
1. Every tray has two cups of one tea and one of the other, and each complete run of six trays uses all six serving orders once.
2. The pouring sheet and the scoring agree on which cup is odd, and no two cups share a code.
3. The tasting screen never reveals a tea or the running result. No screen, and no open report, as text or as CSV, reveals anyone's score.
4. A comparison stops at the first answer, in tray order, that reaches an evidence limit, or once all its trays are answered, and at no other time. Its limits, tray count and panel don't change once it has been prepared.
5. An answer that the screen has acknowledged is never lost or changed, and it counts once, for the tray that the taster saw.
6. The report says that a difference was found only if the answers reached the upper limit.
7. No tray is held by two tasters, nobody holds two or exceeds their share, and an answer is recorded only for its tray's holder.
8. In whatever order answers arrive, the finding and the tray where it's reached are those of the same answers given one by one in tray order.
9. Each saved answer has exactly one row in the CSV, which never disagrees with the pouring sheet or the final report.
10. Printing the CSV changes nothing in the comparison's file.
11. Keys that follow an answer without a second's break neither answer nor take another tray, unless Up or Down is among them.
12. The reason that the screen gives for not counting a key is true.
13. An answer counts only for a tray that the screen had shown before the key was pressed.
14. No warning hides a tray's number, its holder's name, or any of its codes or letters.
15. A key answers a tray just when its number and codes are shown whole, unless it was pressed too early (rules 11 and 13) or during a save.

## Other rules
- An answer is final. There's no undo, and no way to skip a tray, so a taster who can't tell has to guess.
- When the screen opens and after an answer, or with a panel when a name is chosen, the next tray comes up once all keys have been left alone for a second. Until then none answers it. A paste counts as a key, and so does Esc where it doesn't go back. If the program is frozen or suspended meanwhile, the second starts again.
- A tray counts as shown once the terminal has taken it. While output is paused, a cup's key can answer only the tray that was already up, and once a frame is held up, keys act only when it resumes. The next tray comes up then, or a second later.
- After Ctrl-Z and `fg`, the tray that was up waits for the quiet second too. If the program is frozen in any other way, as by `kill -STOP`, that tray stays up, and a key that's pressed meanwhile answers it.
- A window of under 30 columns or 8 rows only asks to be made larger, and takes no answer or name. The same tray then comes up again, after the quiet second.
- If saving fails, the screen says that the answer may not be saved, and keeps the tray. If that answer did reach the file, it's the one that counts. A screen waits at most 3 seconds for another screen to finish saving.
- A cup's key or Enter that's pressed during a save, or before the screen has shown how it went, does nothing, then or later. Other keys act once the save is over, so Q or Ctrl-C closes a screen that's waiting for another within 4 seconds. A screen whose own write is stuck closes only when that ends.
- If two screens show the same tray, the first answer counts, and the other taster is told that theirs didn't.
- If the file holds another comparison than the one that served the tray, a cup's key saves nothing, and the screen keeps the tray and says that the file has changed. Any difference in the teas, limits, orders, codes or panel makes it another. With no panel, the same goes for a copy that lacks an earlier tray's answer, or that ended before this tray.
- In a window of under 10 rows, a tray's question gives way to a warning. In a taller one, a long warning may cut the question short.
- The closing screen is the same for every finding.
- A comparison may stop partway through a run of six.
- Tasters aren't left alone with the computer, so there's no passphrase, and anyone can choose any name.
- A limit that's reached on the last tray counts as reached, and so does one that's met exactly.
- A comparison that has run out of trays can't be extended, and `new` never replaces a file.
- `new` refuses two teas of the same name, ignoring case and spaces at the ends. To compare a tea with itself, as a control, give it two names. A file that already has one name for both is still read.
- Codes have three digits for up to 300 trays, and four above that. So that each cup has its own, a comparison has at most 3,000 trays.
- Percentages have at most one decimal place. Each risk is above 0 and below 50, and `--noticing` is above 0 and below 100.
- An open comparison's CSV leaves `keyed` empty too, since it gives the score when it's set beside `odd` or the sheet.
- The CSV is UTF-8 with no byte-order mark, and its lines end with a line feed. A cell is quoted just when it has a comma or a double quote. With no answers, there's only the header.
- The exit code is 0 whatever the finding, 1 for trouble with the file or the terminal or for a refused `release`, 2 for a wrong command line, and 130 after Ctrl-C.

With a panel:
- A panel has 2 to 40 names, all different, ignoring case. Each is trimmed, and has 1 to 20 printable characters, counted as a reader sees them. `--each` needs a panel whose shares add up to the tray count or more.
- Shares stay fixed even if a taster leaves for good. If the others have had theirs, the comparison stays open, with its score hidden.
- The screen opens on the list even after the end, and returns there from the deciding answer. The closing screen comes up at the next name that's chosen, or cup that's keyed.
- A taster who holds a tray gets it again, and anyone else gets the lowest one that's neither answered nor held. Someone who has had their share is told that, even if no tray is free either.
- A tray stays its holder's until it's answered or released, whatever becomes of the screen. A released tray keeps its codes and order, and uses none of their share.
- A key from someone who no longer holds the tray isn't counted, and their screen says so and returns to the list. If they've taken that same tray again, a key on either screen counts. An older copy of the file, in which they don't hold the tray, looks like a release.
- Choosing a name takes a tray from whichever comparison the file holds then, and the answer has to go to that one.
- A name of wide characters that doesn't fit across the window is cut short there.
- The list's wait for a quiet second, once it's over, doesn't begin again until the next answer. Home, End and the page keys don't cut it short. There's none after Esc, unless that follows a cup's key without a second's break.
- The list stays on the name that was last chosen. Its thanks or warning stays until the next name is picked out or chosen.
- After the end, no tray is handed out or released. A cup that's keyed then brings the closing screen, which adds that the key wasn't counted.
- Answers that were saved for trays after the one where it ended are kept, and never weighed. The final report lists them apart, and they're in nobody's score.
- An open report counts every saved answer, weighed or not. It lists each unanswered tray that has an answered one after it, with its holder, or as held by nobody.
- If saving fails as a name is chosen, the screen says so and stays on the list. That tray may be held all the same, and a `release` that fails in its save may have freed one. The report shows which.
