// What a search that prunes nothing would spend. Each sample may join a lane that's in use, open
// another or be returned.
fn effort_to_try_everything(waiting: Int, lanes_used: Int) -> Int {
  if waiting <= 0 { return 0 }
  waiting
    + (lanes_used + 1) * effort_to_try_everything(waiting - 1, lanes_used)
    + effort_to_try_everything(waiting - 1, lanes_used + 1)
}

test "the effort is enough for every division of ten samples, on any number of lanes" {
  expect effort_to_try_everything(max_exhaustive_size, 0) < for_backtracking
}
