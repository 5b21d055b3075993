import system { FakeLog, FakeStdout }

test "the demo finds where the heating starts" {
  var stdout = FakeStdout.new()
  code = with Console = edit stdout, Log = FakeLog.new() { main() }
  expect code == 0
  expect stdout.out.utf8_lossy().contains("Bend at 14.6 (13.6 to 15.8) °C\n")
}

test "the heating bills have the ranges that the owner expects" {
  points = bills.map(bill => Point { x: bill.degrees, y: bill.kwh_per_day, weight: bill.days })
  fit = bends.fit(points, Options { flat_last: true })
  [bend] = fit.bends else panic("there's one bend")
  expect bend.x.is_near(14.575, 0.01) and not bend.is_poorly_located
  expect bend.x_range.low.is_near(13.595, 0.01) and bend.x_range.high.is_near(15.832, 0.01)

  falling = fit.segments[0]
  expect falling.slope.is_near(-6.141, 0.01)
  expect falling.slope_range.low.is_near(-6.68, 0.01)
  expect falling.slope_range.high.is_near(-5.602, 0.01)
}
