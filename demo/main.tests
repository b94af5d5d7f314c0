import system { FakeStdout }

test "the south ends up with two of the three clinics' gloves" {
  var stdout = FakeStdout.new()
  code = with Console = edit stdout { main() }
  expect code == 0

  printed = stdout.out.utf8_lossy()
  expect printed.lines()[1..] == [
    "exact: 120000 in the city",
    "exact: 40000 in the north",
    "exact: 80000 in the south, which Harbor Clinic joined",
    "refused: a branch can't be moved beneath itself",
  ]
}
