const trio = Panel { names: ["Asha", "Ben", "Chen"] }

test "each taster gets the lowest free tray, and then that tray again" {
  var rota = Rota.new(trio, 12)
  for _ in 0..2 {
    expect rota.hand_out("Ben") == 0 and rota.hand_out("Asha") == 1 and rota.hand_out("Chen") == 2
  }

  rota.answer("Asha", 1, :left)
  expect rota.held_by("Asha") is none and rota.hand_out("Asha") == 3
}

test "a released tray goes to whoever asks next, unless they hold another" {
  var rota = Rota.new(trio, 12)
  expect rota.hand_out("Asha") == 0 and rota.hand_out("Ben") == 1
  expect rota.release("Asha") == 0 and rota.release("Asha") is none
  expect rota.hand_out("Ben") == 1 and rota.hand_out("Chen") == 0 and rota.hand_out("Asha") == 2
}

test "only answers use up a share" {
  var rota = Rota.new(Panel { ..trio, max_each: 2 }, 6)
  for tray in 0..2 {
    expect rota.hand_out("Asha") == tray and rota.release("Asha") == tray
    expect rota.hand_out("Asha") == tray and rota.hand_out("Asha") == tray
    rota.answer("Asha", tray, :left)
  }

  expect rota.hand_out("Asha") fails :had_share
  expect rota.release("Asha") is none and rota.hand_out("Ben") == 2
}

test "a refusal says why" {
  var rota = Rota.new(Panel { ..trio, max_each: 1 }, 2)
  expect rota.hand_out("Dev") fails :not_on_panel
  expect rota.hand_out("Asha") == 0 and rota.hand_out("Ben") == 1
  rota.answer("Asha", 0, :left)
  expect rota.hand_out("Chen") fails :none_free
  expect rota.hand_out("Asha") fails :had_share
}
