import test_tabs { css }
import ../helpers { notes, open_live, verdicts }

with test_tabs

const customers_field = "Customers' hours and targets"

test "new hours move the deadline, and one Undo takes back all the typing" {
  tab = open_live("02:00 #1 opened @kestrel, responded")
  tab.click("Customers")
  before = tab.value(customers_field)
  tab.type(customers_field, "Kestrel\nhours Mon 08:30-17:00\nfix 2h")
  expect verdicts(tab) == ["Fix due 10:30"]
  expect tab.texts(css(".handles")) == ["In a note, write @kestrel."]

  tab.click("Undo")
  expect tab.value(customers_field) == before and verdicts(tab) == ["Fix overdue by 1h"]
}

test "a mistake in the hours is pointed out, and the incident stays in the handover" {
  tab = open_live("02:00 #1 opened @kestrel")
  tab.click("Customers")
  tab.type(customers_field, "Kestrel\nhours 9-5")
  expect tab.texts(css(".text-page .caution"))
    == ["Line 2: Write hours as 24/7, or as Mon-Fri 08:00-18:00, Sat 09:00-13:00."]
  expect verdicts(tab) == ["No clock"]
}

test "hours that could be morning or evening say how to write them" {
  tab = open_live("02:00 #1 opened @kestrel")
  tab.click("Customers")
  tab.type(customers_field, "Kestrel\nhours Mon-Fri 9:00-5:00\nfix 2h")
  expect tab.texts(css(".text-page .caution"))
    == ["Line 2: A one-digit hour could be morning or evening. Write 09:00-17:00 or 9am-5pm."]
  expect verdicts(tab) == ["No clock"]
}

test "the notes can be edited as one text, and a link goes back to the list" {
  tab = open_live("")
  tab.click("Edit as text")
  tab.type("All notes", "\n01:00 #1 opened\n02:00 #1 fixed")
  tab.click(css(".citation", text: "3"))
  expect notes(tab).size == 2 and tab.texts(css(".cited .shorthand")) == ["02:00 #1 fixed"]
}
