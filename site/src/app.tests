// The page as a whole. The other test files are named for the part that they test.
import test_tabs { open_tab }

with test_tabs

test "random use never breaks the page" {
  set_time_limit(120s)
  open_tab("/").run_random_steps(60)
}
