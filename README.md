# Find the Odd Cup

Runs a blind triangle test of two teas. Each tray has three coded cups, two alike and one different. A taster keys the cup that seems odd, and the comparison ends as soon as the answers give enough evidence, or the trays run out.

## Running it

    stet build && cp tmp/main oddcup

    ./oddcup new drying.json --tea-a "Rack dried" --tea-b "Solar dried"
    ./oddcup sheet drying.json > sheet.txt
    ./oddcup taste drying.json
    ./oddcup report drying.json

1. **new** draws the trays and fixes the limits. It shows the chance of each ending, so if "more tasting is needed" looks too likely, prepare another file with more trays before you pour.
2. **sheet** prints which tea goes in each coded cup. Keep it, and the comparison's file, away from the tasters.
3. **taste** fills the terminal with the next tray. The taster presses **L**, **M** or **R** for the left, middle or right cup. **Q** closes the screen, and the same command carries on later.
4. **report** says that a difference was found, that none was, or that more tasting is needed, and charts the evidence tray by tray. Until the comparison ends, it withholds the score.

An answer is final. So a tray comes up only when all keys have been left alone for a second, and typing "middle" answers just one. But once a tray is up, L, M or R answers it at once, even within a word: "the middle one" answers middle, and "centre" answers right.

While the terminal's output is paused, as by flow control or Scroll Lock on a Linux console, a key can answer only the tray that was already up. **The program can't notice a pause further along,** where its output is accepted but not shown: a frozen or scrolled-back terminal window, a stalled SSH link, tmux or screen, a serial port with room in its buffer, or a monitor that's off. If keys still get through one of those, a key after a second's break answers the next tray unseen. So tell tasters to fetch the organizer if the screen doesn't change, and not to press again.

If the screen says that the file has changed, it has been prepared again or replaced by an older copy, and nothing was saved. Put the right file back and have the cup keyed again, or close the screen and open it on the new one.

The screen needs 30 columns by 8 rows. A warning never hides a tray's number, its holder's name, or its codes and letters. Where both can't fit, the end of the warning is cut short, with "…". At 30 by 8, it has two rows under a panel's tray and three without a panel, which is enough for "May not be saved", and for all of "Not counted: the file has changed. Fetch the organizer." **A warning under a tray can be cut in a window of under 12 rows, or with a panel, of exactly 20,** where the drawn cups begin. Make the window taller to read the rest.

| Option of `new` | Default | Meaning |
|-|-|-|
| `--trays` | 60 | The most trays to serve |
| `--noticing` | 30 | Seek a difference that this percentage of tasters would notice, while the rest guess |
| `--alpha` | 5 | The risk, in percent, of finding a difference that isn't there |
| `--beta` | 10 | The risk, in percent, of ruling out one that is |
| `--panel` | none | 2 to 40 tasters' names, with commas between them |
| `--each` | no limit | The most trays that one of the panel may answer. The shares have to add up to `--trays` |

The test is Wald's sequential probability ratio test. With `--noticing` as a fraction d, the evidence starts at 1, and is multiplied by 1 + 2d for a right answer and by 1 − d for a wrong one. Its limits are (1 − β)/α and β/(1 − α). Those only approximate the two risks, so go by the chances that `new` prints, which suppose that answers are independent. They aren't if tasters spread their guesses on purpose, since the trays are balanced too. At the defaults, someone who just keys L, M and R in turn finds a difference 6.0% of the time, where `new` prints 3.80%. So ask tasters to judge each tray by itself.

## Tasting side by side

    ./oddcup new drying.json --panel "Asha,Ben,Chen" --each 25
    ./oddcup taste drying.json          # on as many screens as you like
    ./oddcup release drying.json Asha   # if she leaves with a tray

With a panel, **taste** opens on "Who is tasting?". A taster chooses their name with **Up**, **Down** and **Enter**, and gets the tray that they hold, or else the lowest that's free. It stays theirs until it's answered or released, even if the screen is closed. **Esc** or an answer returns to the list. **release** frees a taster's tray, which you then pour afresh.

When the list comes up as the screen opens or after a cup's key, Enter does nothing until all keys have been left alone for a second, or Up or Down has been pressed. That stops only a prompt Enter. **One that's pressed after a second's break chooses the name,** and takes a tray, even if it was meant to confirm an answer.

Answers are saved as they come, but weighed in tray order, so one unanswered tray keeps all the later ones waiting. While the comparison is open, **report** says who holds that tray, and how many each taster has answered. The final report gives each taster's score, and lists apart any answers for trays after the one where it ended.

Leave some slack in `--each`. If a taster goes home and the others have had their share, nobody can answer the trays that are left.

## The answers as a spreadsheet

    ./oddcup report drying.json --csv > drying.csv

This saves a row for each answer, in tray order. Open it as UTF-8, with commas between the cells.

| Column | Meaning |
|-|-|
| `tray` | Its number, from 1 |
| `taster` | Who answered it. Empty without a panel |
| `order` | The serving order, such as `BAA` |
| `odd_tea` | The name of the tea in the odd cup |
| `odd`, `keyed` | The codes of the odd cup and of the cup that was keyed |
| `answer` | `right` or `wrong` |
| `evidence` | The evidence after that tray. Empty for an unweighed answer |

**Until the comparison ends, `keyed`, `answer` and `evidence` are empty,** since they would give away the score, so save it again afterward. Like the sheet, it shows which cups are odd, so keep it away from the tasters. Names are written as they are, and a spreadsheet may take one that begins with `=`, `+`, `-` or `@` for a formula.

## What's proved

The proofs take the claims of Stet's libraries as given. Most don't rule out a crash or a hang.

A *card* is all that the screen is told of a tray: its number, its codes and any holder's name.

**Preparing**
- A comparison is created with the teas, tray count, limits and panel that were read from the command line. Which option fills which setting, the defaults, and how `--panel` and `--each` are read, are only tested.
- Its two teas have different names.
- Its orders are drawn from a new random seed of 64 bits, and its codes from another. That the shuffles make good use of those is only tested.
- Each complete run of six trays uses all six serving orders once, and no two cups share a code.
- Every tray has two cups alike, and the one that's scored as odd is the other.
- The sheet lists every tray once, in order, with its card's codes from left to right and the tea for each.

**Tasting**
- With no panel, the card that describes the waiting tray depends only on the codes and on how many trays have been answered, and not on the teas, the orders or the score.
- A key can answer only the card that's on the screen, and at most once. It answers nothing between trays, on the list of names or on the closing screen. How the card is drawn, and that L, M and R do answer it with the right cup, are only tested.
- A key that's known to have come during a save, or before its tray was shown, neither answers a tray nor takes one. Noticing those keys is only tested.
- The screen is told that an answer counted only once it's been saved. If saving fails, or the file has changed, the screen keeps the tray.
- An answer goes to the file with a plan, and nothing is saved if the file holds another. That it's the plan that the tray was served from is only tested.
- With no panel, an answer is turned down as coming too late only if the file has an answer for that tray.
- In the right file, an answer is accepted just when the comparison is open and it's for the tray that's waiting, or with a panel, for the tray that its taster holds. It's added once, and changes neither the plan nor an earlier answer.
- A comparison ends exactly when its evidence, worked out in tray order with no rounding, is at or beyond a limit, or its trays have all been answered. Its finding is "difference" just when that's the upper limit, and no answer is taken afterward.

**With a panel**
- No tray has two holders, nobody holds two trays, and nobody's held and answered trays come to more than their share.
- A taster is given the tray that they hold, or else the lowest that's neither answered nor held, with the sheet's codes. They're refused just when they aren't on the panel, have had their share, or no tray is free, or when the comparison has ended.
- The screen brings up only the tray that was handed out for the chosen name, and only once that has been saved.
- A tray stops being held only by its holder's answer, or by `release` with their name. A release succeeds just when the comparison is open and that taster holds a tray, and it changes nothing else.
- In whatever order answers arrive, the trays that are weighed and the finding are those of the same answers given one by one in tray order. Answers for later trays are kept.

**Saving**
- The bytes that are saved for a comparison read back with the same plan, answers, tasters, holders and finding.
- The program writes a file only to create a comparison, or to save what that file held with at most one change: the keyed answer added, or one tray handed out or released. That the disk then keeps it is only tested.

**Reporting**
- The usual report opens with "A difference was found" just when the answers reached the upper limit, with "No difference was found" just when they reached the lower one, and otherwise with "More tasting is needed".
- An open comparison's report depends only on its plan, its number of answers, and who holds or has answered each tray. It doesn't depend on any cup that was keyed.
- The CSV has one row for each saved answer, in tray order. Its eight cells include the tray's number, its taster, and the odd cup's code and tea as the sheet gives them.
- While the comparison is open, every row's last three cells are empty. After the end, they have the keyed cup's code and whether it was the odd one, and an unweighed answer has no evidence.
- `report` changes no file, with or without `--csv`.

For the CSV, what's proved is what goes in the cells. That each row is then printed whole, with the right commas and quotes, is only tested, as are its `order` and `evidence` figures.

## What's checked as it runs

Each time a file is read, it's refused if a run is unbalanced, two cups share a code, a setting is out of range, an answer is weighed after the end, or a panel's trays break the rules above.

## What's only tested

- That the screen shows the card's codes in order, that the letter shown with a code chooses that cup, and that no cup's label stands out.
- That a key answers just when the tray's number and codes are shown whole, which takes 30 columns by 8 rows.
- That no warning hides a tray's number, its holder's name, or a code or a letter, and in which windows a warning is cut short.
- That the screen, with its warnings, shows nothing else of a comparison, and looks the same for every finding and every taster's score.
- The list of names and its keys, the holder's name on a tray, and the wording of each refusal.
- That the next tray does come up, and that it isn't answered by a key that's held, typed before the screen opened or during Ctrl-Z, or pressed while the program was frozen between trays.
- That keys which follow an answer without a second's break neither answer nor take another tray, unless Up or Down is among them.
- That while the terminal's output is paused, a key answers no tray but the one that was up.
- That the reason that's shown for not counting a key is true, whatever has replaced the file.
- That orders are drawn evenly, and that one run doesn't foretell another.
- The sheet's heading and totals, the report below its first line, with each taster's counts and score, the number that `release` prints, and the chances from `new`.
- The CSV's column names, `order` and `evidence` figures, how its cells are quoted and joined, and that its rows agree with the final report's lines.
- That saving and loading succeed on a working disk, and that no acknowledged answer or held tray is lost to a kill, a power cut, a full, slow or failing disk, or other screens on the same file.
- That a warning allows for an answer that did reach the file, and that a screen that's stuck in a save doesn't keep another from closing within 4 seconds, however many keys are pressed on it.

Nothing stops a taster from choosing someone else's name, or someone who can open the file from reading the teas, or editing it into another valid comparison.
