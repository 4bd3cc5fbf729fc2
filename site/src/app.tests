import test_tabs
import ./player { start_hunting }

with test_tabs

test "random clicking breaks nothing" {
  set_time_limit(120s)
  tab = start_hunting()
  tab.set_frame_rate(5)
  tab.run_random_steps(80)
}
