import test_tabs { css, open_tab, wait }

with test_tabs

test "three porters go down with bread, and come up with copper" {
  tab = open_tab("/")
  wait(2s)
  expect tab.count(css(".porter.walking .loaf")) == 3
  wait(6s)
  expect tab.count(css(".porter.walking .sack")) == 3
}
