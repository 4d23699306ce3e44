test "an end may be the tracker's own if it's by SIGKILL, a fault, a panic or a lack of memory" {
  killed = List.filled_by(64, at => at + 1).filter(number => may_be_the_trackers(:killed(number)))
  exited = List.filled_by(256, code => code).filter(code => may_be_the_trackers(:exited(u8(code))))
  expect killed == [4, 5, 6, 7, 8, 9, 11, 31] and exited == [101, 102]
}
