# Reviews

## 2027-01-07, at 74cbaae

Two small bugs were found, both on the screen. Neither changes a finding or loses a saved answer.

### Bugs

**1. A screen that's stuck in a save hangs another for 3 seconds for every key that was pressed, which can be minutes.**
- Input: run `new q.json`, and open two screens on it. Stall the first one's save by starting it as `strace -f -o /dev/null -e trace=fsync -e inject=fsync:delay_enter=200s:when=1 ./oddcup taste q.json` and keying L. On the second, press M 60 times, as a key that's held for two seconds would, and then Q and Ctrl-C.
- Right answer: the second screen closes within about 3 seconds. NOTES.md says that "a screen waits at most 3 seconds for another screen to finish saving", and README.md that a stuck screen "doesn't hang another".
- What it did: it showed its warning, but ignored Q and Ctrl-C for 180 seconds. Eight presses hung it for 24 seconds. Enter on a panel's list does the same: 60 presses, 180 seconds.

**2. If the file is replaced under an open screen, the screen says that a tray was answered when it wasn't.**
- Input: run `new t.json`, and open a screen with no panel. With a tray up, do one of these, and then key a cup: (a) delete the file and run `new t.json --panel A,B`; (b) delete it and run `new t.json`; (c) copy back a backup that has fewer answers.
- Right answer: the key isn't counted, and the reason given is true. The file has no answer for the tray that was tasted, and the organizer is needed, as the screen says for a missing or damaged file.
- What it did: each time, it said "The last tray had been answered already, so that key wasn't counted", and brought up the new file's waiting tray. In (a) that tray can never be answered there: tray 1 came back with the same message after every key, while the file had no answers at all.

### For the owner to decide

README.md or NOTES.md names the first four. Each was tried.
1. **An open comparison's CSV has `keyed`, `answer` and `evidence` empty,** as in `1,Asha,ABB,Usual drying,469,,,`. That keeps the score hidden, though the ticket makes no such exception. It exits 0 with no message, so it could be filed as the record, or taken for lost answers. A comparison that's abandoned, or stalled by fixed shares, never gives up those cells.
2. **Names reach the CSV as they are.** A taster `=2+2` and a tea `+5 C` gave `1,=2+2,AAB,+5 C,…`, which a spreadsheet may read as formulas. A tea that's named for a change of temperature could easily begin with `+` or `-`.
3. **Long names of wide characters can look the same.** At 30 columns, two that differ only in the 20th character are cut to the same text, on the list and on the tray, so a taster could answer as the other.
4. **A key that's pressed while the program is frozen by `kill -STOP`** answers the tray when it resumes, and is final.
5. **A second Enter after typing the `taste` command gives a panel's first name a tray,** since the list has no quiet second. If that taster is absent and someone presses Esc, tray 1 stays held, and no answer is weighed until it's released.
6. **Two hard links to one file become two comparisons** at the first save. A screen on each took a different answer for tray 2, with no warning. A symbolic link is safe.

The owner has already settled two other gaps, and both are as described. Shares can stall a comparison, and keying L, M and R in turn finds a difference 6.0% of the time.

### What was tried, and held

- 900 random comparisons, with and without a panel, against a separate model in exact fractions: findings, each taster's score, every CSV cell and, up to 61 trays, the chances from `new`. They had gaps, unweighed answers, extreme limits, and names with commas, quotes and other scripts. The only difference is that a few exact ties in the evidence are shown rounded down (0.9025 as 0.902, but 0.0625 as 0.063), in the report and the CSV alike.
- 14 real screens on one panel's file for 40 seconds, with kills and releases. All 119 acknowledged answers were in the file, under the right taster and cup.
- Function keys, pastes, mouse codes, bursts of keys, Ctrl-Z, Ctrl-C, small windows, and a release or a missing file with a tray up.
- A file cut short at every byte, one read from a pipe, one with a 255-byte name, and a full output disk.
- A file that the first version began, finished with this one. Both builds print the same report.
- Odd command lines, and `new` with 3,000 trays, which takes 0.03 seconds.
