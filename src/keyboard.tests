fn gather(edit backlog: Backlog, keys: Str) {
  backlog.begin_gathering()
  expect backlog.is_behind()
  backlog.add(keys)
  backlog.end_gathering()
}

test "keys that come during an ordinary frame are in time" {
  var backlog = Backlog.new()
  gather(edit backlog, "l")
  expect backlog.next(9) == "l".bytes and backlog.timing() is :in_time
}

test "after a delay, keys are stale until they've all been gathered and handled" {
  is_save = each(false, true)
  var backlog = Backlog.new()
  if is_save { backlog.note_save() } else { backlog.note_tray() }
  expect backlog.needs_gathering() == is_save
  expect backlog.next(1) is none and backlog.timing() is :stale(_)

  gather(edit backlog, "lm")
  for key in ["l", "m"] {
    expect backlog.is_behind() and not backlog.needs_gathering()
    expect backlog.next(1) == key.bytes and backlog.timing() is :stale(_)
  }

  expect backlog.next(1) is none and backlog.timing() is :in_time and not backlog.is_behind()
}
