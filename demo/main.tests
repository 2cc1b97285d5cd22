import system { FakeLog, FakeStdout }

test "each day's trouble is named" {
  var stdout = FakeStdout.new()
  code = with Console = edit stdout, Log = FakeLog.new() { main() }
  expect code == 0

  [_, quiet, burst, stuck, unclear, double] = stdout.out.utf8_lossy()
      .split_text("Day ")
      .map(day => copy day)
    else panic("there are five days")
  expect quiet.contains("all within tolerance")
  expect burst.contains("1. a leak in square,") and not burst.contains("meter")
  expect stuck.contains("1. meter hill_road reading low,") and not stuck.contains("leak")
  expect unclear.contains("1. a leak in quay,")
    and unclear.contains("or meter quay_homes reading low,")

  expect double.split_text("these two faults").any(
    pair => pair.contains("- a leak in hill,") and pair.contains("- meter hill_road reading low,")
  )
}
