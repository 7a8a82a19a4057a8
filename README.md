# Find the Odd Cup

Runs a blind triangle test of two teas. Each tray has three coded cups, two alike and one different. A taster keys the cup that seems odd, and the comparison ends as soon as the answers give enough evidence, or the trays run out.

## Running it

    stet build && cp tmp/main oddcup

    ./oddcup new drying.json --tea-a "Rack dried" --tea-b "Solar dried"
    ./oddcup sheet drying.json > sheet.txt
    ./oddcup taste drying.json
    ./oddcup report drying.json

1. **new** draws the trays and fixes the limits. It shows the chance of each ending, so if "more tasting is needed" looks too likely, prepare another file with more trays before you pour.
2. **sheet** prints which tea goes in each coded cup. Keep it, and the comparison's file, away from the tasters.
3. **taste** fills the terminal with the next tray. The taster presses **L**, **M** or **R** for the left, middle or right cup. **Q** closes the screen, and the same command carries on later.
4. **report** says that a difference was found, that none was, or that more tasting is needed, and charts the evidence tray by tray. Until the comparison ends, it withholds the score.

| Option of `new` | Default | Meaning |
|-|-|-|
| `--trays` | 60 | The most trays to serve |
| `--noticing` | 30 | Seek a difference that this percentage of tasters would notice, while the rest guess |
| `--alpha` | 5 | The risk, in percent, of finding a difference that isn't there |
| `--beta` | 10 | The risk, in percent, of ruling out one that is |

The test is Wald's sequential probability ratio test. With `--noticing` as a fraction d, the evidence starts at 1, and is multiplied by 1 + 2d for a right answer and by 1 − d for a wrong one. Its limits are (1 − β)/α and β/(1 − α). Those only approximate the two risks, so go by the chances that `new` prints, which suppose that answers are independent.

## What's proved

- Each complete run of six trays uses all six serving orders once, and no two cups share a code. A file that's read is checked for both.
- Every tray has two cups alike, and the one that's scored as odd is the other.
- A comparison ends exactly when its evidence, worked out with no rounding, is at or beyond a limit, or its trays have all been answered. Its finding is "difference" just when that's the upper limit, and no answer is taken afterward.
- An answer is accepted just when it's for the tray that's waiting. It's added once, and changes neither the plan nor an earlier answer.
- The card that describes the waiting tray depends only on the codes and on how many trays have been answered, and not on the teas, the orders or the score.

## What's only tested

- That the screen draws nothing of a comparison but that card, looks the same for every finding, and takes a held key as one answer.
- That the card's codes are the sheet's, that the sheet and the report print what the comparison holds, and that the chances from `new` are right.
- That orders are drawn evenly.
- Saving and loading, including a power cut, a full or slow disk, and two screens on one file.

Nothing stops someone who can open the file from reading the teas, or editing it into another valid comparison.
