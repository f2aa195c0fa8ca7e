# Night Shift Handover

Type quick notes through a night of support work, and the page turns them into the morning's
handover: one timeline for each incident, clocks that follow each customer's service hours, and the
most urgent first. It runs in the browser with no server, and keeps your notes in that browser.

It's written in Stet, whose pages are experimental. It has only been tried in Chromium.

    stet run --watch    # serves it at http://127.0.0.1:8080 (needs Node 22.15 or later)
    stet test           # runs the tests
    stet prove          # proves the claims
    stet release        # writes the site to site/dist

## Open questions

- **Should shorthand beside another customer's name count?** Today it does, since only the rules for
  "fixed", "resolved", "on hold", "paused" and "closed" were changed. On Northgate's incident, `waiting
  on @harbour` pauses the clocks, and `@harbour P1 was the same` makes it a P1. Neither moves it, and
  both get the caution about @harbour.
- **Should a bare name count after an @name that's no customer's?** Today it doesn't, so `opened
  @nortgate, same as harbour` has "No clock", and isn't given to Harbour. But so has `@sam opened kestrel`.

## Using it

The first visit shows an example night. Choose **Start your own**, and type your **Customers**:

    Harbour Dental
      hours Mon-Fri 08:00-18:00, Sat 09:00-13:00
      closed 2027-12-27
      P1 respond 30m fix 4h

Then add **Notes**, in any order. One with no time gets the present. **Shorthand** has all the words.

    22:14 INC-4812 opened @harbour P1 X-ray viewer won't load
    22:21 INC-4812 responded, waiting on customer for a screenshot
    00:05 INC-4812 customer replied. next: restart the licence server

The **Handover** can be copied, downloaded or printed, and the number after each statement leads to
its note. **Timelines** accounts for the minutes between notes, and the slider shows any minute of
the night. While the page is open during the night, the clocks run and each incident raises a notice
as it becomes due soon or overdue. **New night** carries the open incidents over.

## How the wording is read

A status word only counts at the start of a clause, and a clause ends at punctuation such as a comma,
a colon, a dash or a bracket. One that's passed over gets a caution, in the preview and in the list of
notes. Every word is *ordinary* except the tag, a customer's short name, a priority, "now" and a status
word that counts. So a colleague's @name is ordinary, and so are the first two words of "raised to P1".

- **"Fixed" and "resolved" count only when no ordinary word follows in their clause.** `new cable,
  fixed` and `fixed, renewed the certificate` close an incident. `fixed one of the three tills`, `fixed
  by a restart`, `not fixed`, `fixed?` and `fixed, still slow` don't. After a remark, a "now" or
  another status word, one must also end its clause or have "now" straight after it.
- **"On hold", "paused" and "closed" count only as a whole clause, with no ordinary word before them
  in the note.** `responded, on hold` and `on hold, site is locked` pause the clocks. `called ISP, on
  hold` doesn't, and `checked port 443: closed` doesn't close the incident.
- **An incident belongs to the first customer that its notes name,** by stated time, even one whose
  entry has a mistake. Within a note the first customer's @name wins, or else the first bare name.
- **A later note moves it only if it has nothing but its time, the tag, one customer's @name and
  perhaps a priority,** as in `23:00 #1 @harbour`, with no question mark. The latest such note holds,
  for all the time used. Any other note with a different customer's @name gets a caution that says who
  keeps the incident and how to move it. A note from before a move isn't cautioned for naming the
  customer of its own time.
- **An @name that's no customer's** never takes an incident, and at the start of a clause it gets a
  caution. It may be a slip for a customer, so a bare name that comes after it isn't taken instead.
- **A span of hours is a mistake if either time has a one-digit hour without am or pm,** unless the
  other is written with an hour from 13 to 24. So `9:00-5:00` is refused, and the customer's incidents
  show "No clock" until it's `09:00-17:00` or `9am-5pm`. `9:00-17:00` and `22:00-6:00` are fine. In a
  note, `5:00` is five in the morning.

So these must always hold:

- A "fixed" or "resolved" that its clause goes on to qualify never takes an incident out of the open list.
- Mentioning another customer in passing never changes an incident's customer, clocks or place in the
  handover.
- Hours that are refused never give a deadline.

Wording can't settle everything, and these rules have limits:

- `DNS: resolved` still closes an incident, and so does `fixed (one of three)`.
- `09:00-05:00` still runs overnight.

## The rules, and what's proved

The proofs cover every call that returns. Unless a row says otherwise, they're about site/src/rules,
and start from notes and customers that have already been read.

| Rule | What's proved |
|-|-|
| Paused minutes, and minutes outside service hours, never count. | A clock's time used is exactly the number of minutes in which it was running and its customer was in service. Its deadline is the end of the minute that uses up the target. From each note to the next, a clock does what the notes so far say, and it never runs while an incident is waiting or fixed. |
| A late note takes its place by its stated time, across midnight too. | Each incident has all of its own notes and no others, in order of time. A time before noon falls on the day after a time from noon on. |
| Every open incident is in the handover exactly once. | Each tag with a note up to the handover's minute is listed once, as open or as fixed. It's only listed as fixed if one of its notes says so. |
| The most urgent come first. | The order is overdue, due soon, no clock, on track and paused, and by deadline within each. An open incident is overdue or due soon just when a clock that hasn't stopped says so. |
| Each statement is linked to its note. | Each one carries a note of its own incident, and every note with a status word gets one. (This is in site/src/wording.) |
| Naming another customer doesn't take an incident over. | The latest move holds. With none, it's the first customer named, unless an @name that's no customer's comes earlier. Once an incident has a customer, no later note but a move changes that. Its clocks are that customer's, and it has none if that customer's entry was left out. Finding a note's names, telling whether it's a move, and leaving out an entry with a mistake are only tested. |
| A qualified "fixed" doesn't close an incident. | No word is read as a fix if an ordinary word follows it in its clause. Where clauses end, which words are ordinary, and that a plain fix does count are only tested. (This is in site/src/reading.) |

These are only tested:

- The rest of reading the text: times, tags, status words, hours and targets. A generated test compares
  the path from typed text to time used and deadlines with a model that ticks through every minute.
- The cautions, choosing an incident's priority and target, the order of paused incidents and of
  ties, and those changes of status that the table doesn't mention.
- Finding the device's time zone, and turning a typed time into a real one when the clocks change.
- All that's drawn, worded, saved, carried over, copied or printed.

## Where the brief was silent

- **A night runs from noon to noon.** Earlier notes take a weekday or a date, up to two years away.
- **Times and service hours are in the device's time zone.** A night when the clocks change is counted
  in real minutes, and `01:30*` is the second 01:30.
- **There are two clocks,** to respond and to fix. Both start at the incident's earliest note. Only
  waiting on the customer, or a bare "on hold" or "paused", pauses them. Time between a fix and a
  reopening doesn't count.
- **The latest priority sets the targets** for all the time used, except that a response that's been
  made is judged by the priority it had then.
- **A clock that has used all of its target is overdue,** but one that stops on that minute has met it.
  "Due soon" is an hour ahead, unless the settings say otherwise.
- **Nothing is guessed.** An incident with no customer or target, or whose customer's entry has a
  mistake, is listed with "No clock". Lines with no time, status words with no tag, and notes whose time
  hasn't come are listed above the incidents, and aren't counted.
- **Only one night is kept.** Undo can bring back the last, until the page is reloaded or another tab
  changes it.

## The code

In site/src, rules/ has the clocks and the handover, reading/ reads typed text, and wording/ writes
the answers. None of those has vars or views. state/ has what's saved and what's showing, and views/
draws it.

The page uses Stet's look, icons, panes, code field, undo, tabs, dialog, toasts, tooltips and combobox.
It leaves extra/data_table, since the handover is cards in one order that mustn't be sorted or filtered
away, and widgets/shortcuts, since its only keys belong to fields. The list of notes isn't a code
view, which can't color this shorthand or put a caution under a line, though "Edit as text" is one.
