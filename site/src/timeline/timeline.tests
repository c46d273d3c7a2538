import test_tabs { css, open_tab }
import ../reading { drawn, phases }

with test_tabs

test "a request's track counts from when it's sent" {
  tab = open_tab("/")
  expect drawn(tab, "[data-request='2'] .bar") == "380 1680"
  expect drawn(tab, "[data-request='2'] .range") == "530 3580"
  expect drawn(tab, "[data-request='2'] .response") == "1680"
  expect drawn(tab, "[data-request='2'] .deadline") == "2880"
  expect tab.texts(css(".reading")) == ["380 ms", "1,300 ms", "900 ms"]
}

test "a block's track has its spells, what it waits for and what goes wrong" {
  tab = open_tab("/")
  expect drawn(tab, "[data-lane='2'] [data-phase='placeholder']") == "100 500"
  expect drawn(tab, "[data-lane='2'] [data-phase='content']") == "500 5000"
  expect drawn(tab, "[data-lane='3'] .flag") == "250 380"
  expect drawn(tab, "[data-lane='4'] .joint[aria-pressed='true']") == "1680"
  expect drawn(tab, "[data-lane='6'] .flag.shift") == "1680 1880"
  expect drawn(tab, "[data-lane='6'] .tap") == "1880"
}

test "the ruler moves the playhead" {
  tab = open_tab("/")
  expect tab.texts(css(".tick"))[..3] == ["0.0 s", "0.5 s", "1.0 s"]
  tab.type("Playhead", "490")
  expect phases(tab, "own") == "content placeholder content placeholder blank content"
  tab.type("Playhead", "500")
  expect phases(tab, "own") == "content content content placeholder blank content"
}
