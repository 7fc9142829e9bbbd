import test_tabs { css, role }
import ./helpers { limit_to, open_town, read_as, village_for }

with test_tabs

test "every stage fits a phone" {
  set_time_limit(120s)
  tab = village_for(3)
  limit_to(tab, each("", "5"))
  tab.resize(390, 800)
  for stage in Stage.all {
    tab.click(role(:tab, stage.label))
    expect not tab.overflows_horizontally(css("html"))
  }
}

test "long names of streets to correct fit a phone" {
  set_time_limit(120s)
  long = "Llanfairpwllgwyngyllgogerychwyrndrobwllllantysiliogogogoch"
  tab = open_town("1 {long} St\n1 {long} Ave")
  tab.resize(390, 800)
  read_as(tab, "{long} St", "Oak St")
  expect not tab.overflows_horizontally(css("html"))
  tab.click("Lists")
  expect tab.is_visible(css(".corrections")) and not tab.overflows_horizontally(css("html"))
}

test "clicking and typing at random never breaks the page" {
  set_time_limit(180s)
  tab = village_for(3)
  limit_to(tab, each("", "5"))
  tab.run_random_steps(60)
}
