import ./samples { at, span }

fn captured_until(ms: Int) -> Coverage {
  var coverage = Coverage.new(at(0))
  coverage.resume(at(5))
  coverage.confirm(at(ms))
  coverage
}

test "a capture that never crashes has no gaps" {
  coverage = captured_until(200)
  expect coverage.from == at(5) and coverage.until == at(200) and coverage.gaps(at(300)).is_empty()
}

test "a gap runs from the last confirmed time until the next child is ready" {
  var coverage = captured_until(200)
  coverage.interrupt(:killed(9))
  expect coverage.gaps(at(400)) == [Gap { span: span(200, 400), cause: :killed(9) }]

  coverage.resume(at(450))
  expect coverage.gaps(at(900)) == [Gap { span: span(200, 450), cause: :killed(9) }]
}

test "restarts that fail make one gap, with its first cause" {
  var coverage = captured_until(200)
  coverage.interrupt(:killed(9))
  coverage.interrupt(:exited(1))
  coverage.resume(at(800))
  expect coverage.gaps(at(900)) == [Gap { span: span(200, 800), cause: :killed(9) }]
}

test "if the first child fails before it's ready, the gap starts with the run" {
  var coverage = Coverage.new(at(0))
  coverage.interrupt(:exited(1))
  coverage.resume(at(100))
  expect coverage.gaps(at(900)) == [Gap { span: span(0, 100), cause: :exited(1) }]
}

test "a gap is reported even if the clock stood still or was set back" {
  ready = each(200, 50)
  var coverage = captured_until(200)
  coverage.interrupt(:exited(1))
  coverage.resume(at(ready))
  expect coverage.gaps(at(900)) == [Gap { span: span(200, ready), cause: :exited(1) }]
}
