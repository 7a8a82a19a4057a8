// What `report --csv` prints of a real tasting.
import server/scenarios { read_file, run_command, write_file }
import ./machine {
  answer_tray, on_a_machine, open_list, open_tray, taste_from_sheet, taste_trays, with_a_panel,
  with_comparison,
}

// Returns the lines of the CSV below its header, and expects the file to be left as it was.
fn csv_lines() -> List<Text> {
  before = read_file("t")
  printed = run_command("report t --csv")
  expect printed.exit_code == 0 and printed.stderr == "" and read_file("t") == before

  lines = printed.stdout.split('\n').map(line => Text(line))
  expect lines[0] == "tray,taster,order,odd_tea,odd,keyed,answer,evidence" and lines.last() == ""
  lines[1..lines.size - 1]
}

fn expect_ends(lines: [Text], ends: [(Str, Str)]) {
  expect lines.size == ends.size
  for at, (start, end) in ends {
    expect lines[at].starts_with(start) and lines[at].ends_with(end)
  }
}

test "the CSV has a row for each answer up to either limit" with scenarios {
  (marks, first_row, later_evidence) = each(
    ("+++++", "1,,BAA,Solar,728,728,right,2.000", "4.000 8.000 16.000 32.000"),
    ("----", "1,,BAA,Solar,728,682,wrong,0.500", "0.250 0.125 0.063"),
  )
  on_a_machine(() => {
    // This has no panel or turns, like a file from before there were panels.
    write_file(
      "t",
      `{"plan":{"tea_a":"Rack","tea_b":"Solar","limits":{"alpha":5.0,"beta":10.0,"noticing":50.0},`
        + `"lineup":{"orders":["baa","aab","bab","abb","aba","bba","aab","aba","baa","bba","bab","abb"],`
        + `"codes":[728,682,912,`
        + List.filled_by(33, at => "{101 + at}").join(",")
        + `]}},"answers":[]}`,
    )
    _ = taste_from_sheet(marks)
    lines = csv_lines()
    expect lines[0] == first_row
    expect lines[1..].map(line => line.cut_last(',').1 else "").join(" ") == later_evidence
  })
}

test "the CSV gives unweighed answers no evidence, and a held tray no row" with scenarios {
  with_a_panel(() => {
    asha = open_tray(1, "Asha")
    taste_trays(open_list(), "Ben", 2, "---++")
    _chen = open_tray(7, "Chen")
    _ = answer_tray(asha, 1, '-')
    expect_ends(csv_lines(), [
      ("1,Asha,", ",wrong,0.500"),
      ("2,Ben,", ",wrong,0.250"),
      ("3,Ben,", ",wrong,0.125"),
      ("4,Ben,", ",wrong,0.063"),
      ("5,Ben,", ",right,"),
      ("6,Ben,", ",right,"),
    ])
  })
}

test "the CSV is in tray order, whichever answer came first" with scenarios {
  with_comparison("--panel Asha,Ben --trays 2 --noticing 50", () => {
    (asha, ben) = (open_tray(1, "Asha"), open_tray(2, "Ben"))
    _ = answer_tray(ben, 2, '+')
    expect_ends(csv_lines(), [("2,Ben,", ",,,")])
    _ = answer_tray(asha, 1, '-')
    expect_ends(csv_lines(), [("1,Asha,", ",wrong,0.500"), ("2,Ben,", ",right,1.000")])
  })
}

test "the CSV names the odd tea, in quotes only where it needs them" with scenarios {
  on_a_machine(() => {
    made = run_command(`new t --trays 6 --noticing 50 --tea-a 'Rack, "slow"' --tea-b Séché`)
    expect made.exit_code == 0
    _ = taste_from_sheet("+-+-+-")
    lines = csv_lines()
    expect lines.size == 6 and lines[5].ends_with(",wrong,1.000")
    for order in ["ABB", "BAB", "BBA", "BAA", "ABA", "AAB"] {
      tea = if order.count("A") == 1 { `"Rack, ""slow"""` } else { "Séché" }
      expect lines.count(line => line.contains(",,{order},{tea},")) == 1
    }
  })
}

test "a missing or damaged file gives no CSV" with scenarios {
  contents: Text? = each(none, `{}`)
  on_a_machine(() => {
    if contents is some(text) { write_file("t", text) }
    refused = run_command("report t --csv")
    expect refused.exit_code == 1 and refused.stdout == "" and read_file("t") == contents
  })
}

test "only report takes --csv" with scenarios {
  with_a_panel(() => {
    for command in ["sheet t", "new u", "taste t", "release t Asha"] {
      refused = run_command("{command} --csv")
      expect refused.exit_code == 2 and refused.stdout == ""
    }
  })
}
