# Reviews

## 2027-01-07, second review, at f5d7384

One bug was found. It needs a terminal whose output is paused, which is rare, but it saves an answer that nobody gave. The code hasn't changed since the first review, below, so that one's two bugs and six questions still stand.

### Bug

**While the terminal's output is paused, a key answers a tray that's never shown.**
- Input: run `new s.json --trays 2`, and `taste s.json`. With tray 1 up, pause that terminal's output for ten seconds from another one, where TTY is the screen's device:

      python3 -c 'import termios as t, time; t.tcflow(1, t.TCOOFF); time.sleep(10); t.tcflow(1, t.TCOON)' > TTY

  Meanwhile press L, and since nothing seems to happen, press L again. Scroll Lock on a Linux console and flow control on a serial line should pause it in the same way, but neither could be tried here. Ctrl-S doesn't.
- Right answer: tray 1 has one answer, and tray 2 comes up unanswered once the output resumes. By rule 5 of NOTES.md, an answer "counts once, for the tray that the taster saw", and between trays the keys "answer nothing". Its exception for `kill -STOP` covers only a tray that was already up.
- What it did: the screen showed tray 1 throughout the pause. It then saved the second L as tray 2's answer, and said "Thank you. This tasting is over." Tray 2's codes were never sent to the terminal. The report weighs both answers, with no warning, and there's no undo.
- It happened in every try with a pause of 1.6 seconds or more after the first key, and in none with 1.3 or less. The second key can come 0.2 or 2 seconds after the first, or be the first one held down.
- With a panel, pause on the list, and press Enter and then M. Tray 1 was saved as Asha's, with the middle cup, though it never came up (three tries of three).

### For the owner to decide

1. **With a panel, Enter after a cup's key takes another tray for the same taster.** Someone who's used to confirming with Enter, and then walks away, leaves tray 2 held, and later answers wait for it. If the next taster overlooks "for Asha", their Down and Enter do nothing, and their key is saved as Asha's. That's what happened when it was tried.
2. **A name with a full-width or a no-break space is refused,** such as `山田　太郎`, or one that's pasted from a web page. The message asks for "1 to 20 printable characters", and doesn't say which name is at fault.
3. **A faulty link can upset the keys.** If F3's bytes arrive 60 ms or more apart, its last one, `R`, answers the tray. If a paste begins and its end mark is lost, the screen ignores the cup keys, Q and Ctrl-C until one comes, and still did after 90 seconds. Both were made by sending the bytes by hand.
4. **At 30 columns by 8 rows, a panel's tray can cut its warning short.** For a damaged file, it lost "Fetch the organizer, then key it again". At 47 by 20 and above, it was whole.
5. **`new` and `release` exit 1 if they can't print, though they've done their work.** With standard output closed, the file was created, and with it on a full disk, the tray was freed.

### What was tried, and held

- The chances from `new` for 150 settings with 62 to 3,000 trays, against a separate model. Over 15,000 drawn runs, all 720 arrangements came up evenly, and the odd cup's code was as often the lowest, middle or highest.
- 40 screens that chose a name, and then keyed a cup, at the same moment, on files of up to 3,000 trays. Every answer was saved, and none timed out. A stuck save held up neither `report` nor another comparison in its folder.
- A list of 40 names in tmux, through scrolling, resizing, Esc and its warnings. Names in Devanagari, Tamil, Sinhala, Bengali, Malayalam, Thai and Arabic kept all their letters, though one Sinhala name was drawn with a gap.
- `bg` and `fg`, a start in the background, Ctrl-Z with no shell, a closed terminal, one that gives no size, `NO_COLOR`, and `taste` in a pipe. Ctrl and Alt keys, and other terminals' function keys, answered nothing.
- Failed syncs and renames, and a kill, during real runs of `new` and `release`. Each left a whole file or none. A file's mode of 600 outlasts a save.
- Files that were doubled, had their own CSV appended, or had a repeated or unknown field. All were refused, and no message quoted a tea or a tray's order.

Not tried: a write-protected file, or one that two accounts share, since this review ran as a single user who may write anything.

## 2027-01-07, at 74cbaae

Two small bugs were found, both on the screen. Neither changes a finding or loses a saved answer.

### Bugs

**1. A screen that's stuck in a save hangs another for 3 seconds for every key that was pressed, which can be minutes.**
- Input: run `new q.json`, and open two screens on it. Stall the first one's save by starting it as `strace -f -o /dev/null -e trace=fsync -e inject=fsync:delay_enter=200s:when=1 ./oddcup taste q.json` and keying L. On the second, press M 60 times, as a key that's held for two seconds would, and then Q and Ctrl-C.
- Right answer: the second screen closes within about 3 seconds. NOTES.md says that "a screen waits at most 3 seconds for another screen to finish saving", and README.md that a stuck screen "doesn't hang another".
- What it did: it showed its warning, but ignored Q and Ctrl-C for 180 seconds. Eight presses hung it for 24 seconds. Enter on a panel's list does the same: 60 presses, 180 seconds.

**2. If the file is replaced under an open screen, the screen says that a tray was answered when it wasn't.**
- Input: run `new t.json`, and open a screen with no panel. With a tray up, do one of these, and then key a cup: (a) delete the file and run `new t.json --panel A,B`; (b) delete it and run `new t.json`; (c) copy back a backup that has fewer answers.
- Right answer: the key isn't counted, and the reason given is true. The file has no answer for the tray that was tasted, and the organizer is needed, as the screen says for a missing or damaged file.
- What it did: each time, it said "The last tray had been answered already, so that key wasn't counted", and brought up the new file's waiting tray. In (a) that tray can never be answered there: tray 1 came back with the same message after every key, while the file had no answers at all.

### For the owner to decide

README.md or NOTES.md names the first four. Each was tried.
1. **An open comparison's CSV has `keyed`, `answer` and `evidence` empty,** as in `1,Asha,ABB,Usual drying,469,,,`. That keeps the score hidden, though the ticket makes no such exception. It exits 0 with no message, so it could be filed as the record, or taken for lost answers. A comparison that's abandoned, or stalled by fixed shares, never gives up those cells.
2. **Names reach the CSV as they are.** A taster `=2+2` and a tea `+5 C` gave `1,=2+2,AAB,+5 C,…`, which a spreadsheet may read as formulas. A tea that's named for a change of temperature could easily begin with `+` or `-`.
3. **Long names of wide characters can look the same.** At 30 columns, two that differ only in the 20th character are cut to the same text, on the list and on the tray, so a taster could answer as the other.
4. **A key that's pressed while the program is frozen by `kill -STOP`** answers the tray when it resumes, and is final.
5. **A second Enter after typing the `taste` command gives a panel's first name a tray,** since the list has no quiet second. If that taster is absent and someone presses Esc, tray 1 stays held, and no answer is weighed until it's released.
6. **Two hard links to one file become two comparisons** at the first save. A screen on each took a different answer for tray 2, with no warning. A symbolic link is safe.

The owner has already settled two other gaps, and both are as described. Shares can stall a comparison, and keying L, M and R in turn finds a difference 6.0% of the time.

### What was tried, and held

- 900 random comparisons, with and without a panel, against a separate model in exact fractions: findings, each taster's score, every CSV cell and, up to 61 trays, the chances from `new`. They had gaps, unweighed answers, extreme limits, and names with commas, quotes and other scripts. The only difference is that a few exact ties in the evidence are shown rounded down (0.9025 as 0.902, but 0.0625 as 0.063), in the report and the CSV alike.
- 14 real screens on one panel's file for 40 seconds, with kills and releases. All 119 acknowledged answers were in the file, under the right taster and cup.
- Function keys, pastes, mouse codes, bursts of keys, Ctrl-Z, Ctrl-C, small windows, and a release or a missing file with a tray up.
- A file cut short at every byte, one read from a pipe, one with a 255-byte name, and a full output disk.
- A file that the first version began, finished with this one. Both builds print the same report.
- Odd command lines, and `new` with 3,000 trays, which takes 0.03 seconds.
