import test_tabs { css, open_blank_tab }
import ../doodles { stroke }
import ../mapmaker { draw, saved, settle }
import ../samples

with test_tabs

const empty_stroke = `{"strokes":[{"pen":"ridge","dots":[]}]}`

test "a save that can't be read is reported and offered, until that's dismissed" {
  set_time_limit(120s)
  tab = open_blank_tab()
  tab.store(:local, "sketch", empty_stroke)
  tab.visit("/")
  settle(tab)
  expect tab.texts(css(".figures dd")) == ["34,439 km²", "1,515 km²", "3,048 m"]
  expect tab.texts(css(".damage p"))
    == ["The map that this browser kept couldn’t be read, so the page opened the example instead."]
  draw(tab, [(480.0, 320.0)])
  tab.click("Download the damaged text")
  expect tab.downloads().map(file => file.text()) == [empty_stroke]
  tab.click("Dismiss")
  tab.reload()
  expect saved(tab) == samples.example().plus(stroke(:ridge, [(480, 320)]))
  expect not tab.is_visible(css(".damage"))
}
