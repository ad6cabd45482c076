// In these patterns, x is a minute at the position, o is other work and . is idle.
fn worked_in(pattern: Str) -> List<Bool> { pattern.bytes.map(mark => mark != '.') }
fn present_in(pattern: Str) -> List<Bool> { pattern.bytes.map(mark => mark == 'x') }

test "work may run up to the limit, and start again after a full break" {
  expect keeps_max_work(worked_in(each("", "xxxx", "..xoxo..xxxx", "x.xx.....")), 4, 2)
}

test "a pause that's shorter than a break doesn't stop the clock" {
  expect not keeps_max_work(worked_in(each("xxxxx", "xx.xx", "x.x.x", "x..xxxxx")), 4, 2)
}

test "time at a position adds up until a full break" {
  allowed = each("xxx", "xxooooox", "xxx..xxx")
  expect keeps_max_time(worked_in(allowed), present_in(allowed), 3, 2)
  refused = each("xxxx", "xxoooxx", "xxx.x")
  expect not keeps_max_time(worked_in(refused), present_in(refused), 3, 2)
}
