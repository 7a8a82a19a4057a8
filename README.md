# Find the Odd Cup

This program helps researchers on a tea estate to find out whether two teas taste different, as they might after a change in drying. It runs a blind triangle test: each tray has three coded cups, two alike and one different, and a taster keys the cup that seems odd. The comparison ends as soon as the answers give enough evidence, or when the trays run out.

## Running a tasting

First build the program.

    stet build && cp tmp/main oddcup

A comparison takes four commands, and is kept in one file.

    ./oddcup new drying.json --tea-a "Rack dried" --tea-b "Solar dried"
    ./oddcup sheet drying.json > sheet.txt
    ./oddcup taste drying.json
    ./oddcup report drying.json

1. **new** draws the trays and fixes the limits. It shows the chance of each ending, so if "more tasting is needed" looks too likely, prepare another file with more trays before you pour.
2. **sheet** prints which tea goes in each coded cup. Keep it, and the comparison's file, away from the tasters.
3. **taste** fills the terminal with the next tray. The taster presses **L**, **M** or **R** for the left, middle or right cup. **Q** closes the screen, and the same command carries on later.
4. **report** says that a difference was found, that none was, or that more tasting is needed, and charts the evidence tray by tray. Until the comparison ends, it withholds the score.

An answer is final, and a tray can't be skipped, so a taster who can't tell has to guess. A tray comes up only when all keys have been left alone for a second, so typing "middle" answers just one. The comparison may end partway through a run of six trays.

## The options of `new`

| Option | Default | Meaning |
|-|-|-|
| `--tea-a` | Usual drying | One tea's name |
| `--tea-b` | New drying | The other's, which has to be different |
| `--trays` | 60 | The most trays to serve |
| `--noticing` | 30 | Seek a difference that this percentage of tasters would notice, while the rest guess |
| `--alpha` | 5 | The risk, in percent, of finding a difference that isn't there |
| `--beta` | 10 | The risk, in percent, of ruling out one that is |
| `--panel` | none | 2 to 40 tasters' names, with commas between them |
| `--each` | no limit | Each taster's share, which is the most trays that they may answer. It needs a panel whose shares add up to `--trays` or more |

The answers are weighed by Wald's sequential probability ratio test. With `--noticing` as a fraction d, the evidence starts at 1, and is multiplied by 1 + 2d for a right answer and by 1 − d for a wrong one. Its limits are (1 − β)/α and β/(1 − α). Those only approximate the two risks, so go by the chances that `new` prints.

## Tasting side by side

A panel of named tasters can taste at the same time. Run `taste` on as many screens as you like.

    ./oddcup new panel.json --panel "Asha,Ben,Chen" --each 25
    ./oddcup sheet panel.json > panel-sheet.txt
    ./oddcup taste panel.json

With a panel, **taste** opens on "Who is tasting?". A taster chooses their name with **Up**, **Down** and **Enter**, and gets the tray that they hold, or else the lowest that's free. **Esc** or an answer returns to the list. When the screen opens, and after a cup's key, Enter does nothing until all keys have been left alone for a second, or Up or Down has been pressed.

A tray stays its holder's until it's answered or released, even if the screen is closed. To try that, choose Asha and then press Q. Now **release** frees her tray, which you would pour afresh for the next taster.

    ./oddcup release panel.json Asha

Answers are saved as they come, but weighed in tray order, so one unanswered tray keeps all the later ones waiting. While the comparison is open, **report** says who holds that tray, and how many each taster has answered. The final report gives each taster's score, and lists apart any answers for trays after the one where it ended.

## The answers as a spreadsheet

With `--csv`, **report** prints a row for each answer, in tray order. Open the file as UTF-8, with commas between the cells.

    ./oddcup report drying.json --csv > drying.csv

| Column | Meaning |
|-|-|
| `tray` | Its number, from 1 |
| `taster` | Who answered it. Empty without a panel |
| `order` | The serving order, such as `BAA` |
| `odd_tea` | The name of the tea in the odd cup |
| `odd`, `keyed` | The codes of the odd cup and of the cup that was keyed |
| `answer` | `right` or `wrong` |
| `evidence` | The evidence after that tray. Empty for an unweighed answer |

**Until the comparison ends, `keyed`, `answer` and `evidence` are empty,** since they would give away the score, so save it again afterward. Like the sheet, it shows which cups are odd, so keep it away from the tasters.

## Limits

**Tasters**
- Nothing stops a taster from choosing someone else's name, or someone who can open the file from reading the teas, or editing it into another valid comparison. There's no passphrase, so don't leave tasters alone with the computer.
- The chances that `new` prints suppose that answers are independent. They aren't if tasters spread their guesses on purpose, since the trays are balanced too. At the defaults, someone who just keys L, M and R in turn finds a difference 6.0% of the time, where `new` prints 3.80%. So ask tasters to judge each tray by itself.
- Shares are fixed, so leave some slack in `--each`. If a taster goes home and the others have had their share, nobody can answer the trays that are left, and the comparison stays open.

**Names**
- A taster's name with a full-width or no-break space inside it is refused. Use an ordinary space.
- Names go in the CSV as they are, and a spreadsheet may take one that begins with `=`, `+`, `-` or `@` for a formula.

**Keys**
- Once a tray is up, L, M or R answers it at once, even within a word: "the middle one" answers middle, and "centre" answers right.
- On a panel's list, an Enter that's pressed after a second's break chooses the name and takes a tray, even if it was meant to confirm an answer.
- If F3's bytes arrive slowly, as they may over a poor link, it's read as R, and answers the tray.
- A paste whose end mark is lost leaves the screen deaf to the cups' keys, and to Q and Ctrl-C.

**Paused output**
- While the terminal's output is paused, as by flow control or Scroll Lock on a Linux console, a key can answer only the tray that was already up.
- The program can't notice a pause further along, where its output is accepted but not shown: a frozen or scrolled-back terminal window, a stalled SSH link, tmux or screen, a serial port with room in its buffer, or a monitor that's off. If keys still get through one of those, a key after a second's break answers the next tray unseen. **So tell tasters to fetch the organizer if the screen doesn't change, and not to press again.**

**Small windows**
- The screen needs 30 columns by 8 rows.
- A warning never hides a tray, so where both can't fit, the end of the warning is cut short, with "…". That can happen in a window of under 12 rows, or with a panel, in one of exactly 20, where the drawn cups begin. Make the window taller to read the rest.
- At 30 by 8, a warning has two rows under a panel's tray and three without a panel. That's enough for "May not be saved", and for all of "Not counted: the file has changed. Fetch the organizer."

**Files**
- If the screen says that the file has changed, it has been prepared again or replaced by an older copy, and nothing was saved. Put the right file back and have the cup keyed again, or close the screen and open it on the new one.
- Two hard links to one file become two comparisons at the first save. A symbolic link is safe.
- `new` and `release` exit with 1 if they can't print, though they've done their work.

## What's proved

The proofs take the claims of Stet's libraries as given. Most don't rule out a crash or a hang.

A *card* is all that the screen is told of a tray: its number, its codes and any holder's name.

**Preparing**
- A comparison is created with the teas, tray count, limits and panel that were read from the command line. Which option fills which setting, the defaults, and how `--panel` and `--each` are read, are only tested.
- Its two teas have different names.
- Its orders are drawn from a new random seed of 64 bits, and its codes from another. That the shuffles make good use of those is only tested.
- Each complete run of six trays uses all six serving orders once, and no two cups share a code.
- Every tray has two cups alike, and the one that's scored as odd is the other.
- The sheet lists every tray once, in order, with its card's codes from left to right and the tea for each.

**Tasting**
- With no panel, the card that describes the waiting tray depends only on the codes and on how many trays have been answered, and not on the teas, the orders or the score.
- A key can answer only the card that's on the screen, and at most once. It answers nothing between trays, on the list of names or on the closing screen. How the card is drawn, and that L, M and R do answer it with the right cup, are only tested.
- A key that's known to have come during a save, or before its tray was shown, neither answers a tray nor takes one. Noticing those keys is only tested.
- The screen is told that an answer counted only once it's been saved. If saving fails, or the file has changed, the screen keeps the tray.
- An answer goes to the file with a plan, and nothing is saved if the file holds another. That it's the plan that the tray was served from is only tested.
- With no panel, an answer is turned down as coming too late only if the file has an answer for that tray.
- In the right file, an answer is accepted just when the comparison is open and it's for the tray that's waiting, or with a panel, for the tray that its taster holds. It's added once, and changes neither the plan nor an earlier answer.
- A comparison ends exactly when its evidence, worked out in tray order with no rounding, is at or beyond a limit, or its trays have all been answered. Its finding is "difference" just when that's the upper limit, and no answer is taken afterward.

**With a panel**
- No tray has two holders, nobody holds two trays, and nobody's held and answered trays come to more than their share.
- A taster is given the tray that they hold, or else the lowest that's neither answered nor held, with the sheet's codes. They're refused just when they aren't on the panel, have had their share, or no tray is free, or when the comparison has ended.
- The screen brings up only the tray that was handed out for the chosen name, and only once that has been saved.
- A tray stops being held only by its holder's answer, or by `release` with their name. A release succeeds just when the comparison is open and that taster holds a tray, and it changes nothing else.
- In whatever order answers arrive, the trays that are weighed and the finding are those of the same answers given one by one in tray order. Answers for later trays are kept.

**Saving**
- The bytes that are saved for a comparison read back with the same plan, answers, tasters, holders and finding.
- The program writes a file only to create a comparison, or to save what that file held with at most one change: the keyed answer added, or one tray handed out or released. That the disk then keeps it is only tested.

**Reporting**
- The usual report opens with "A difference was found" just when the answers reached the upper limit, with "No difference was found" just when they reached the lower one, and otherwise with "More tasting is needed".
- An open comparison's report depends only on its plan, its number of answers, and who holds or has answered each tray. It doesn't depend on any cup that was keyed.
- The CSV has one row for each saved answer, in tray order. Its eight cells include the tray's number, its taster, and the odd cup's code and tea as the sheet gives them.
- While the comparison is open, every row's last three cells are empty. After the end, they have the keyed cup's code and whether it was the odd one, and an unweighed answer has no evidence.
- `report` changes no file, with or without `--csv`.

For the CSV, what's proved is what goes in the cells. That each row is then printed whole, with the right commas and quotes, is only tested, as are its `order` and `evidence` figures.

## What's checked as it runs

Each time a file is read, it's refused if a run is unbalanced, two cups share a code, a setting is out of range, an answer is weighed after the end, or a panel's trays break the rules above.

## What's only tested

Tests check the following, and no proof does.

**The screen**
- It shows the card's codes in order, the letter that's shown with a code chooses that cup, and no cup's label stands out.
- A key answers just when the tray's number and codes are shown whole.
- No warning hides a tray's number, its holder's name, or a code or a letter, and a warning is cut short only in the windows that are given above.
- The screen, with its warnings, shows nothing else of a comparison, and looks the same for every finding and every taster's score.
- The list's keys pick out the right name, a tray shows its holder's name, and each refusal is worded as it should be.
- The reason that's shown for not counting a key is true, whatever has replaced the file.

**Early keys**
- The next tray does come up, and it isn't answered by a key that's held, typed before the screen opened or during Ctrl-Z, or pressed while the program was frozen between trays.
- Keys that follow an answer without a second's break neither answer nor take another tray, unless Up or Down is among them.
- While the terminal's output is paused, a key answers no tray but the one that was up.

**Drawing the trays, and printing**
- Orders are drawn evenly, and one run doesn't foretell another.
- The sheet's heading and totals are right, as are the chances from `new`, the number that `release` prints, and the report below its first line, with each taster's counts and score.
- The CSV has the right column names and `order` and `evidence` figures, its cells are quoted and joined properly, and its rows agree with the final report's lines.

**Saving**
- Saving and loading succeed on a working disk, and no acknowledged answer or held tray is lost to a kill, a power cut, a full, slow or failing disk, or other screens on the same file.
- A warning allows for an answer that did reach the file.
- A screen that's stuck in a save doesn't keep another from closing within 4 seconds, however many keys are pressed on it.
