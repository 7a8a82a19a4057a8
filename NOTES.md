# Notes

## Open questions about the spec
- **Must the risk of a false difference hold however tasters guess?** The test supposes that answers are independent, but in a balanced run each cup is odd just twice. So tasters who notice nothing and key L, M and R in turn find a difference 6.0% of the time at the defaults, and 6.6% with 300 trays, against an `--alpha` of 5. The program uses Wald's usual limits. The alternative is a higher upper limit, set for the worst way of guessing, which would take more trays.
- **What does the report say at the lower evidence limit?** The spec names two findings, "a difference was found" and "more tasting is needed", but it has evidence *limits*. Answers that reach the lower one favor guessing, so the report gives a third finding: no difference of the size that was sought. "More tasting is needed" is for trays that ran out between the limits.
- **May a comparison stop partway through a run of six?** It does, at the very answer that reaches a limit, since the spec asks for balance only in each *complete* run.
- **Are tasters left alone with the computer?** The program supposes not. Q hands the organizer's shell to whoever presses it, and the comparison's file has the teas and answers in plain text, with the usual permissions. The alternative is a passphrase, both to close the screen and to read the file.

## Rules that must always hold
1. Every tray has two cups of one tea and one of the other, and each complete run of six trays uses all six serving orders once.
2. The pouring sheet and the scoring agree on which cup is odd, and no two cups share a code.
3. The tasting screen never reveals a tea or the running result.
4. A comparison stops at the first answer that reaches an evidence limit, or at its tray count, and at no other time. Neither changes once it has been prepared.
5. An answer that the screen has acknowledged is never lost or changed, and it counts once, for the tray that the taster saw.
6. The report says that a difference was found only if the answers reached the upper limit.

## Other rules
- An answer is final. There's no undo, and no way to skip a tray, so a taster who can't tell has to guess.
- When the screen opens, and after an answer, the next tray comes up once L, M and R have been left alone for a second. Until then they answer nothing. If the program is frozen or suspended meanwhile, the second starts again.
- After Ctrl-Z and `fg`, the tray that was up waits for the quiet second too. If the program is frozen in any other way, as by `kill -STOP`, that tray stays up, and a key that's pressed meanwhile answers it.
- A window of under 30 columns or 8 rows only asks to be made larger, and takes no answer. The same tray then comes up again, after the quiet second.
- If saving fails, the screen says that the answer may not be saved, and keeps the tray. If that answer did reach the file, it's the one that counts. A screen waits at most 3 seconds for another screen to finish saving.
- If two screens show the same tray, the first answer counts, and the other taster is told that theirs didn't.
- The closing screen is the same for every finding.
- A limit that's reached on the last tray counts as reached, and so does one that's met exactly.
- A comparison that has run out of trays can't be extended, and `new` never replaces a file.
- `new` refuses two teas of the same name, ignoring case and spaces at the ends. To compare a tea with itself, as a control, give it two names. A file that already has one name for both is still read.
- Codes have three digits for up to 300 trays, and four above that. So that each cup has its own, a comparison has at most 3,000 trays.
- Percentages have at most one decimal place. Each risk is above 0 and below 50, and `--noticing` is above 0 and below 100.
- The exit code is 0 whatever the finding, 1 for trouble with the file or the terminal, 2 for a wrong command line, and 130 after Ctrl-C.
