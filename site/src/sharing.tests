import test_tabs
import ./player { open_page, over_the_door, visit }

with test_tabs

test "however a hotel was reached, the address names it" {
  set_time_limit(120s)
  if each(false, true) { visit(open_page(), "The Bestiary") }
  tab = open_page(address: each("/", "/?sentence=She+splays!", "/?sentence=she+splay"))
  expect tab.address() == "/?sentence={over_the_door(tab).lower_ascii().replace(" ", "%20")}"
}
