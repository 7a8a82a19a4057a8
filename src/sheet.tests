import json
import ./samples { prepared, usual_limits }

test "a sheet gives each cup's code and tea" {
  lineup = json.decode<Lineup>(`{"orders":["aab","baa"],"codes":[101,102,103,104,105,106]}`)
  expect pouring_sheet(Plan { tea_a: "Rack", tea_b: "Solar", limits: usual_limits, lineup }) == """
    POURING SHEET: keep this away from the tasters

    Tea A: Rack
    Tea B: Solar
    Seeking a difference that 30.0% of tasters would notice, in at most 2 trays.
    Limits set for risks of 5.0% (a false difference) and 10.0% (a missed one).

    Label each cup with its code alone, and serve the trays in this order.
    Left and right are as the taster sees them.
    If every tray is needed, that's 4 cups of tea A and 2 cups of tea B.

    Tray    Left  Middle   Right
       1   101 A   102 A   103 B
       2   104 B   105 A   106 A

    """
}

test "the totals are those of the cups that are listed" (size: u8, seed: u64) {
  sheet = pouring_sheet(prepared(Int(size) + 2, seed).plan)
  (_, some(trays)) = sheet.cut_text("Right\n") else panic("it names the columns")
  for tea in ["A", "B"] {
    expect sheet.contains(" {trays.count(tea)} cups of tea {tea}")
  }
}
