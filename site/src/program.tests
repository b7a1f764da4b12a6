import test_tabs { becomes_true, css, wait }
import ./audience { click_at, drag_to_cat, mark_of, take_seat }
import ./rules/roll_call { ada, archie }

with test_tabs

test "the program says who is where, and the film waits while it's open" {
  tab = take_seat()
  click_at(tab, mark_of(archie))
  expect tab.texts(css(".prompt")) == ["Now drag from a link, and lead the pup astray."]
  tab.click("Play")
  tab.click("Program")
  wait(4s)
  cells = tab.texts(css("tbody :is(th, td)"))
  expect cells.size == 36
  expect cells[..6]
    == ["Mrs. Acorn", "3 of 5", "Archie and Amos, at large.", "Mrs. Bobbin", "4 of 4", "Nobody."]
  expect tab.count(css(".scenes li")) == 15 and tab.count(css(".scenes .done")) == 0
  expect tab.has_text(css(".program"), "each mother who is tugging at that chain pulls two.")
  tab.press("escape")
  expect tab.count(css(".scenes li")) == 0
}

test "a scene is ticked off once it has happened, and the prompt moves on" {
  tab = take_seat()
  expect tab.texts(css(".prompt")) == ["Click a link in any chain."]
  drag_to_cat(tab, archie)
  tab.click("Play")
  expect becomes_true(8s, () => tab.is_visible("1 of 15 scenes"))
  expect tab.texts(css(".prompt")) == ["Attach a pup to the wrong family."]
  tab.click("Program")
  expect tab.texts(css(".scenes .done strong")) == ["A Real Tail"]
  expect tab.is_visible("Archie and Amos, on the cat’s tail.")
}

test "the cast table keeps within the program's margins on a phone" {
  tab = take_seat()
  click_at(tab, mark_of(ada))
  tab.resize(each(390, 360), 800)
  tab.click("Program")
  (cast, page) = (tab.bounding_box(css("table")), tab.bounding_box(css(".scenes")))
  expect page.x <= cast.x and cast.x + cast.width <= page.x + page.width
  expect not tab.overflows_horizontally(
    css("td", text: "Ada, Alfie, Agnes, Archie and Amos, at large.")
  )
}
