import test_tabs { open_tab }

test "clicking and typing at random never breaks the page" with test_tabs {
  set_time_limit(4m)
  tab = open_tab("/")
  tab.set_frame_rate(10)
  tab.run_random_steps(120)
}
