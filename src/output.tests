test "the rail itself is in range, and the lamp keeps its first tick" {
  sign = each(1, -1)
  var output = Output(100)
  output.drive(sign * 100, 1)
  expect output.first_overload is none
  output.drive(sign * 101, 2)
  output.drive(sign * 500, 3)
  expect output.volts == sign * 100
  output.drive(7, 4)
  expect output.volts == 7 and output.peak == 100 and output.first_overload == 2
}
