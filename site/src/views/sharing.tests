import test_tabs { css, open_tab }
import ../helpers { open_live }

with test_tabs

test "the copy and the download have the whole handover, with its notes" {
  tab = open_live("""
    02:00 #1 opened @millers P2 tills down
    04:10 #1 responded. next: call Sam
    03:00 #2 opened
    03:30 #2 fixed
    01:00 backups done
    #3 opened
    09:30 #1 fixed
    """)
  tab.click("Copy")
  expect tab.copied() == """
    NIGHT SHIFT HANDOVER
    Sun 28 Feb to Mon 1 Mar 2027, as of 09:00
    1 open: 1 overdue.

    NOT COUNTED, FOR WANT OF A TIME OR A TAG
    #3 opened [6]

    NOT COUNTED YET
    09:30 #1 fixed [7]

    OPEN
    #1, Miller's Bakery, P2: Tills down [1]
      Fix overdue by 1h (ran out 08:00)
      Response: 10m of 30m, met
      Fix: 5h of 4h, 1h over
      Hours: daily 04:00-14:00
      02:00 Opened as P2 [1]
      04:10 Responded. next: call Sam [2]
      Next: Call Sam [2]

    FIXED
    #2: No description [3]
      Fixed (not timed)
      03:00 Opened [3]
      03:30 Fixed [4]

    OTHER NOTES
    01:00 Backups done [5]

    THE NOTES AS TYPED
    [1] 02:00 #1 opened @millers P2 tills down
    [2] 04:10 #1 responded. next: call Sam
    [3] 03:00 #2 opened
    [4] 03:30 #2 fixed
    [5] 01:00 backups done
    [6] #3 opened
    [7] 09:30 #1 fixed

    """

  tab.click("Download")
  expect tab.downloads()[0].name == "handover-2027-02-28.txt"
  expect tab.downloads()[0].text() == tab.copied()
}

test "a printout has every card, and then the notes" {
  tab = open_tab("/")
  expect not tab.is_visible(css(".printed-notes"))
  tab.set_printing(true)
  expect tab.texts(css(".printed-notes li")).size == 18 and not tab.is_visible(css(".night"))

  (page, notes) = (tab.bounding_box(css(".app")), tab.bounding_box(css(".printed-notes")))
  expect page.y + page.height >= notes.y + notes.height
}
