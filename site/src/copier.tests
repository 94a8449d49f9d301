import test_tabs { css }
import ./player { close_early, open_page }

type LockedClipboard {}

LockedClipboard is Copier {
  fn write(self, _text: Str) -> Copier.write { :refused }
}

with test_tabs, Copier = LockedClipboard {}

test "closing day says when the browser wouldn't copy the link" {
  tab = open_page()
  close_early(tab)
  tab.click("Challenge a friend")
  expect tab.is_visible("This browser wouldn’t copy the link.")
  expect not tab.has_text(css("body"), "The link is copied")
}

test "closing day and a best poem each say when the browser wouldn't copy the poem" {
  set_time_limit(120s)
  tab = open_page()
  close_early(tab)
  part = each(".closing", ".keepsake")
  if part == ".keepsake" {
    tab.click("Hotels")
    tab.click("Best poem")
  }

  tab.click(css("{part} button", text: "Copy the poem"))
  expect tab.is_visible("This browser wouldn’t copy the poem.")
  expect not tab.has_text(css("body"), "The poem is copied")
}
