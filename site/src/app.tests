import test_tabs
import ./playing { open_page }

with test_tabs

test "random clicks, keys and reloads never break the page" {
  set_time_limit(120s)
  open_page().run_random_steps(60)
}
