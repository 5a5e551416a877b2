test "every console that speaks is found and answered" {
  rows = report()
  for line in 0..15 {
    expect rows[line].contains(" {speeds[line % 7]} {Format.all[line % 5].label} ")
    expect rows[line].ends_with("  Welcome to switch-{line}. login: admin")
  }

  expect rows[15] == "15  silent, so nothing was sent"
}
