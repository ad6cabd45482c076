// In these patterns, x is a minute at the position, o is other work and . is idle.
fn worked_in(pattern: Str) -> List<Bool> { pattern.bytes.map(mark => mark != '.') }
fn present_in(pattern: Str) -> List<Bool> { pattern.bytes.map(mark => mark == 'x') }

test "work may run up to the limit, and start again after a full break" {
  expect keeps_max_work(worked_in(each("", "xxxx", "..xoxo..xxxx", "x.xx.....")), 0, 4, 2)
}

test "a pause that's shorter than a break doesn't stop the clock" {
  expect not keeps_max_work(worked_in(each("xxxxx", "xx.xx", "x.x.x", "x..xxxxx")), 0, 4, 2)
}

test "time at a position adds up until a full break" {
  allowed = each("xxx", "xxooooox", "xxx..xxx")
  expect keeps_max_time(worked_in(allowed), present_in(allowed), 0, 3, 2)
  refused = each("xxxx", "xxoooxx", "xxx.x")
  expect not keeps_max_time(worked_in(refused), present_in(refused), 0, 3, 2)
}

// In these, the first five minutes are logged.
test "logged work counts toward the work limit, but only drafted work can break it" {
  expect keeps_max_work(worked_in(each("...xxxx", "xxxxx", "xxxxx..xxxx")), 5, 4, 2)
  expect not keeps_max_work(worked_in(each("...xxxxx", "xxxxxx", "xxxxx.x", "xxxx.x")), 5, 4, 2)
}

test "someone who overstayed in the log may work elsewhere, but not there until a full break" {
  allowed = each("...xxx", "xxxxxooo", "xxxxx..xxx")
  expect keeps_max_time(worked_in(allowed), present_in(allowed), 5, 3, 2)
  refused = each("...xxxx", "xxxxxx", "xxxxxoox")
  expect not keeps_max_time(worked_in(refused), present_in(refused), 5, 3, 2)
}
