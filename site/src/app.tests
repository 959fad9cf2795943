// The page as a whole. Each of its subjects has a file of tests beside this one.
import test_tabs
import ./testing/opening { open_office, open_saved }
import ./testing/saves { greedy_save }

with test_tabs

test "clicking and reloading at random breaks nothing" {
  set_time_limit(120s)
  open_office(1).run_random_steps(60)
}

test "clicking and reloading at random between days breaks nothing" {
  set_time_limit(120s)
  open_saved(greedy_save(5, :thursday)).run_random_steps(60)
}
