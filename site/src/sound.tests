import test_tabs { css }
import ./player { close_early, open_page }

type Ear {}

Ear is Speaker {
  fn play(self, _note: Note) {}
  fn hush(self) {}
}

with test_tabs, Speaker = Ear {}

// The pitch that each note so far has ended on.
fn heard() -> List<F64> { Speaker.play.calls.map(call => call.args.note.to) }

test "a refusal knocks, a melt drips and closing day chimes" {
  tab = open_page()
  tab.click("Melt the word STRANGER")
  expect heard() == [110.0]
  close_early(tab)
  expect heard()[1..] == [659.25, 783.99, 880.0, 1046.5, 1046.5, 783.99, 659.25, 523.25]
}

test "Mute silences every sound, until Unmute" {
  tab = open_page()
  tab.click("Mute")
  tab.click("Melt the word STRANGER")
  close_early(tab)
  expect tab.count(css(".poem li")) == 5 and heard() == []
  tab.click("Unmute")
  tab.click("Undo")
  tab.click("Melt the word STRINGS")
  expect heard().first() == 1046.5
}

test "Mute cuts off a chime that has begun, from this tab or another" {
  set_time_limit(120s)
  tab = open_page()
  close_early(tab)
  expect Speaker.hush.calls.size == 0
  if each(true, false) { tab.click("Mute") } else { tab.store(:local, "muted", "true") }
  expect tab.is_visible("Unmute") and Speaker.hush.calls.size == 1
}
