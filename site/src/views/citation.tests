import test_tabs { css, open_tab }

with test_tabs

test "each statement links to the note that it came from" {
  tab = open_tab("/")
  expect tab.texts(css("[data-standing=overdue] .citation"))
    == ["3", "3", "4", "15", "7", "8", "16"]
  expect tab.count(css(".incident .statement"))
    == tab.count(css(".incident .statement + .citation"))

  tab.click(css(".incident .citation", text: "15"))
  expect tab.texts(css(".cited .shorthand"))
    == ["23:15 INC-4812 ISP sees errors on the line, their ref 88213"]
  expect tab.is_focused(css("#line-15"))
}
