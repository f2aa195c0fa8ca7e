# Night Shift Handover

Type quick notes through a night of support work, and the page turns them into the morning's
handover: one timeline for each incident, clocks that follow each customer's service hours, and the
most urgent first. It runs in the browser with no server, and keeps your notes in that browser.

It's written in Stet, whose pages are experimental. It has only been tried in Chromium.

    stet run --watch    # serves it at http://127.0.0.1:8080 (needs Node 22.15 or later)
    stet test           # runs the tests
    stet prove          # proves the claims
    stet release        # writes the site to site/dist

## Using it

The first visit shows an example night. Choose **Start your own**, and type your **Customers**:

    Harbour Dental
      hours Mon-Fri 08:00-18:00, Sat 09:00-13:00
      closed 2027-12-27
      P1 respond 30m fix 4h

Then add **Notes**, in any order. One with no time gets the present, or in the example night the
minute that's showing. **Shorthand** has all the words. The rules below have their exceptions, which
are under [Limits](#limits).

    22:14 INC-4812 opened @harbour P1 X-ray viewer won't load
    22:21 INC-4812 responded, waiting on customer for a screenshot
    00:05 INC-4812 customer replied. next: restart the licence server

The **Handover** can be copied, downloaded or printed, and the number after each statement leads to
its note. **Timelines** accounts for the minutes between notes, and the slider shows any minute of
the night. While the page is open during the night, the clocks run and each incident raises a notice
as time makes it due soon or overdue. **New night** carries over the open incidents and those to check,
unless you clear its box, which starts cleared in the example night.

**Delete** must never remove any note but the one that you aimed at, which is the one that was there as
you pressed it. A double click, a double tap or a held key removes one note, and Undo brings it back.

## Hours for a priority, and a customer's time zone

    Wattle Mining
      zone Australia/Sydney
      hours Mon-Fri 09:00-17:00
      closed 2027-12-27
      P1 hours 24/7
      P1 closed 2027-12-25
      respond 1h fix 12h

- **`P1 hours` gives a priority, P1 to P5, its own hours** in place of the ordinary ones. It takes all
  that `hours` takes, and several lines add up. Overlaps are a mistake within one priority's hours, but
  not between different sets.
- **The ordinary `hours` line is still required.** It serves every other priority, and the minutes
  before an incident has one.
- **`closed` applies only to the ordinary hours.** A priority with its own hours has its own closed
  days. `P1 closed` is a mistake if there's no `P1 hours` anywhere in the entry.
- **On both clocks, each minute is judged by the hours of the priority that the incident had in that
  minute.** A priority applies from its note's stated time, even if the note was typed late, or falls in
  a pause or after a fix. Of two in one minute, the one typed further down holds. After a move, every
  minute is judged by the new customer's entry, with the priority of that minute.
- **A coming deadline assumes that the priority at the handover's minute will stay.**
- **`zone`, anywhere in an entry, puts all of its hours and closed days in that time zone,** following
  its clock changes. Without it they're in the device's. Notes, the night, the slider and every time
  that's shown stay in the device's zone.
- **A zone's name is `UTC`, or one with a slash that the browser knows,** in upper or lower case.
  Anything else is a mistake, including `EST` and `+11:00`, and so is a second `zone` line.
- **A customer's name can still begin with "Zone".** Where a name could stand, such a line is a zone if
  it names a known one, or has a small z and one word with a slash. Otherwise it's a name if it has an
  @name, or if it and the entry above each have their `hours`. So is a `Zone Fitness` with no hours yet,
  if it follows a blank line with no indent. An indented line straight under another is never a name.
- **A card gives the hours that apply at the handover's minute,** and so does the copied text. It adds
  the priority if they're its own, and the zone as typed: `Hours: 24/7 (P1, Australia/Sydney)`.

A mistake is shown on its line, and gives all the customer's incidents "No clock", unless it follows a
blank line and is taken for a name (see Limits). These must always hold:

- A minute counts only if, by the customer's own clock, it's within the hours of the priority that the
  incident had then.
- Changing only the priority never changes the time used before that note.
- An entry with no `zone` line, and no hours or closed days for a priority, is counted by its one set of
  hours in the device's zone, whatever the priority.

## A pause that ends at a stated time

    22:30 #1 waiting on customer until 02:00
    22:30 #2 on hold until Mon 08:00, site is locked

- **Any words that pause the clocks may have `until` and a time straight after them, ending the
  clause.** At that time the clocks start again by themselves, and nothing is added to the notes. "On
  hold" and "paused" still need no ordinary word before them.
- **The time is written as `02:00`, `2am`, `2:30 pm` or `Mon 08:00`.** It's the first such time after
  the note's stated time, in the device's zone, so `22:30 #1 woc until 22:30` lasts a day. One that the
  clocks skip is read as an hour on, as a note's own time is.
- **With anything else after that `until`, the pause has no end,** and "on hold" or "paused" doesn't
  pause at all. The note gets a caution that shows how to write the time. That goes for `until morning`,
  `until 02:00 or so`, a date, a bare number such as `0200`, and punctuation round the `until`. But the
  last dot of `a.m.` or `p.m.` ends the clause (see Limits).
- **Any other `until` in a pause's clause gets that caution too, and so does a `till` with a time
  straight after it.** So `woc till 02:00` and `waiting on customer for logs until 02:00` pause with no
  end, and say so. `waiting on customer to restart the till` isn't cautioned.
- **Before that time the incident is listed as any paused one is,** however near its deadline will be.
  Its headline adds the end: "Fix clock paused until 02:00". One that's overdue stays overdue. From that
  minute on, the order, the notices, the chart and Timelines follow the running clocks.
- **`customer replied` or `resumed` still ends the pause sooner,** and so does a fix or a reopening. One
  that comes after the end gets the usual caution, that the incident wasn't waiting.
- **The latest note that pauses the clocks says when they start again.** So a later `until` moves the
  end, either way. A later pause with no `until` takes the end away, and gets a caution that says so.
  Within one note, `on hold until 02:00, waiting on customer for logs` keeps its end.

These must always hold:

- A pause's end is the same real minute after New night as before it.
- An incident with no `until` in its notes is paused from a note that says so until one that resumes,
  fixes or reopens it, just as if pauses couldn't have ends.

## Incidents to check

Words can't settle whether an incident has come back, so there's one rule: **a fixed incident is *to
check* when its latest note, by stated time, has no fix that counts.** Of two notes in one minute, the
later is the one that's typed further down. Any note will do it, even a next step, a priority or a move.

- It's listed under "To check", between the open and the fixed, and the summary counts it. Several go
  oldest first, as fixed incidents do.
- Its card shows every note since its last fix. Each of those gets a caution, in the preview and in
  the list of notes. The list goes by the whole night, wherever the slider is.
- Its clocks stay stopped, and it raises no notice. New night carries it over with all its notes.
- A note of `reopened` opens it again, and one of `closed` puts it back among the fixed.

## How the wording is read

A status word only counts at the start of a clause. A clause ends at a comma, or at punctuation such as
a colon, a dash or a bracket that has a space beside it. But punctuation with a space before it and a
word straight after it, as in `.NET` or `>50%`, ends no clause unless it's a comma, a semicolon, a
bracket or a quote. So `fixed - new cable` closes an incident, and `fixed -new cable` doesn't.

No status word counts after "next:", or inside a longer word such as `reopened/escalated`. One that's
passed over gets a caution, in the preview and in the list of notes.

Every word is *ordinary* except the tag, the short name of the incident's customer, a priority, "now"
and a status word that counts. So a colleague's @name is ordinary, and so are the first two words of
"raised to P1".

- **A first word of letters and digits is a tag only if it has a hyphen,** as `TKT-55` does. So `SQL01
  rebooted` is among the other notes, and `TKT55 opened` is listed as not counted. So is `SQL01 23:00
  rebooted`, since only a tag may come before the time. A tag that begins with # or INC needs no hyphen,
  and can come anywhere after the time, even after "next:" or "todo". A note's first tag wins.
- **"next:" begins a next step wherever it stands,** with or without spaces round it, and so does
  "todo:". Neither ever names a customer, though `@next:` does. Without its colon, "todo" begins one at
  the start of a clause or after punctuation. The step runs to the end of the note.
- **"Fixed" and "resolved" count only when no ordinary word follows in their clause.** `new cable,
  fixed` and `fixed, renewed the certificate` close an incident. `fixed one of the three tills`, `fixed
  by a restart`, `not fixed`, `fixed?` and `fixed, still slow` don't. After a remark, a "now" or
  another status word, one must also end its clause or have "now" straight after it.
- **A bracket or a quote doesn't end the clause of a "fixed", "resolved" or "closed".** So `not (yet)
  fixed`, `fixed (one of three)` and `ISP says "resolved"` leave an incident open.
- **"On hold", "paused" and "closed" count only as a whole clause, with no ordinary word before them
  in the note.** `responded, on hold` and `on hold, site is locked` pause the clocks. `called ISP, on
  hold` doesn't, and `checked port 443: closed` doesn't close the incident. A pause's clause may also
  have its `until` and time. To any other status word those are ordinary words, so `on hold until Mon
  08:00, closed` doesn't close the incident either.
- **Pause words that end in "customer", "cust", "client" or "user" don't count if the next word in
  their clause is ordinary,** unless it's `to`, `for`, `about`, `until`, `till`, `reply`, `response` or
  `approval`. So `waiting for customer service at BT` gets a caution, and `waiting on customer for logs`
  pauses the clocks. Any word may follow `woc`, or a customer's name as in `waiting on Harbour Dental`.
- **After a fix in the same note, "opened" is passed over.** So `fixed, opened port 443` closes an
  incident. `fixed, reopened` leaves it open, and "opened" in a later note opens it again.
- **A priority counts at the start of a clause, or anywhere after "opened".** Only words such as
  `raised to P1` replace one in the same note. Any other, as in `upgraded to P1`, gets a caution.
- **An incident belongs to the first customer that its notes name,** by stated time, even one whose
  entry has a mistake. Within a note the first customer's @name wins, or else the first bare name.
  Only a short name is looked for, and not a full one.
- **A later note moves it only if it has nothing but its time, the tag, one customer's @name and
  perhaps a priority,** as in `23:00 #1 @harbour`, with no question mark. The latest such note holds,
  for all the time used. Any other note with a different customer's @name gets a caution that says who
  keeps the incident and how to move it. A note from before a move isn't cautioned for naming the
  customer of its own time.
- **Another customer's name is an ordinary word.** On Northgate's incident, `harbour fixed`, `waiting on
  @harbour` and `@harbour P1 was the same` change nothing.
- **An @name that's no customer's** never takes an incident, and at the start of a clause it gets a
  caution. There it may be a slip for a customer, so a bare name that comes after it isn't taken
  instead. Both `opened @nortgate, same as harbour` and `@sam opened kestrel` have "No clock".
- **A span of hours is a mistake if either time has a one-digit hour without am or pm,** unless the
  other is written with an hour from 13 to 24. So `9:00-5:00` is refused, and the customer's incidents
  show "No clock" until it's `09:00-17:00` or `9am-5pm`. `9:00-17:00` and `22:00-6:00` are fine. In a
  note, `5:00` is five in the morning. `Thu 24:00` is the end of Thursday.
- **Two spans that are given for the same weekday and share a minute are a mistake,** even on separate
  lines. So `daily 08:00-18:00, Sun 10:00-14:00` is refused until its first part is `Mon-Sat`. The
  message is on the line with the later span, and names its first such weekday, counting from Monday.
  A span that runs past midnight may overlap the next day's. `Mon-Fri, Wed 08:00-18:00` is only one span.
- **A range of weekdays is written `Mon-Fri`, and closed days are listed one by one.** `Mon -> Fri` and
  `closed 2027-12-24 - 2027-12-28` are mistakes, and so is a target of `.5h`.
- **An am or pm straight after a note's time is part of it,** as in `10:14 pm` or `10:14 p.m.`, if the hour
  is from 1 to 12 and no punctuation comes between. So `09:00, PM called` is at nine in the morning. The
  page adds that comma when it writes a time before such a word.

So these must always hold:

- A note with a # or INC tag belongs to an incident, wherever the tag stands after its time.
- Neither a fix that its clause goes on to qualify, nor anything after "next:", ever closes an incident.
- Mentioning another customer in passing never changes an incident's customer, clocks or place in the
  handover. After a fix, the note that has the name makes it one to check, as it would without the name.
- Hours that are refused never give a deadline.
- Once a note has followed its last fix, an incident is never shown as simply fixed, or left behind by
  New night.
- Every incident appears in the handover exactly once: open, to check or fixed.
- Being to check never changes an incident's time used.

## Limits

Wording can't settle everything:

- `DNS: resolved`, `fixed, but only one till` and `fixed... maybe` still close an incident, and so does
  `checking. #2: fixed` on #1. `ISP says "waiting on customer"` still pauses one.
- A tag in a next step takes the whole note, so `backup rerun, resolved. next: look at #1` closes #1.
  A tag that's run into other text, as in `re:#1` or `'#1'`, isn't one, and nor is a customer's short name.
- Only one word after "customer" is looked at. So `waiting for the client to reboot` and `waiting for
  user response from the API` still pause the clocks when they're about a machine, and so does `waiting
  for the client (PC)`. A real wait such as `waiting on customer confirmation` doesn't, and is cautioned.
- `woc till morning` has no end and no caution, and nor has an `until` in a later clause, as in `woc,
  site is shut until 08:00`.
- A short name that's an everyday word needs no @. With a customer called New Forest Vets, `opened new
  laptop for kestrel` is theirs. Giving them a name such as `@nfv` avoids that.
- `#1 23.40, woc` gets the present, since after a tag a bare number isn't a time. On Thursday night,
  `Fri 16:05` is tomorrow and not last week.
- `DC-01 rebooted` still makes an incident, and so does a server whose name begins with INC.
- With no indent, a mistaken `zone EST` between two `hours` lines is read as a new customer.
- `09:00-05:00` still runs overnight, and `00:00-00:00` is all day.

These are bugs that the reviews in REVIEWS.md found, and that remain. The first four can give a wrong
deadline with no warning in the handover.

- **A mistaken line after a blank line in a customer's entry can be read as a new customer.** After a
  blank line, `P1/P2 hours 24/7`, `P0 hours 24/7` or `timezone Australia/Sydney` cuts the entry short.
  The customer keeps a clock from the lines above, and only Customers says that anything is wrong.
- **A full name can give an incident to another customer.** With Harbour Dental and `Harbour Vets @vets`,
  `opened Harbour Vets P2` is Harbour Dental's. Write `@vets`.
- **A mistyped @name within a clause is only an ordinary word.** So `VPN down at @nortgate, same as
  harbour` is Harbour Dental's.
- **What follows `a.m.` or `p.m.` isn't part of a pause's end.** `woc until 2 a.m. Monday` ends at the
  first 02:00, with no caution, and so does `until 2 a.m. or so`. Write `until Mon 2am`.
- **A customer's name that begins like a target can be read as one.** With an indent, `Fix Auto` or
  `Response Logistics` becomes a mistake in the entry above, whose incidents get "No clock". So does `P3
  Charity @charity`, even with no indent.
- **A card can leave out what the incident is.** `Sam called, opened @harbour P1 Server down` has the
  title "Sam called", and its statement is just "Opened as P1".
- **`00:30 am` isn't read as one time.** The "am" is an ordinary word, so a status word in its clause is
  passed over, with a caution.
- **A new note with no time is refused if its first or second word looks like one,** as in `#1
  10.0.0.5:443 is refusing`. Give it a time.
- **A very long link is cut off** in the printed notes.

## The rules, and what's proved

Most proofs start from notes and customers that have already been read, and end with the handover's
figures and lists. So unless a rule below says otherwise, these parts are only tested:

- **Reading what's typed.** That's a note's time, tag, status words, `until`, priority and names, and a
  customer's hours, closed days, zone and targets. A note that's misread gives a wrong handover, and no
  proof will notice. Some that are misread are under Limits.
- **Asking the browser** for the time and about time zones, and finding the real minute for a typed
  time when the clocks change.
- **Showing the answers.** That's the words and figures on a card, including "met" and "missed", and the
  summary, the cautions, the chart, the minutes in Timelines, and all that's copied, printed or saved.
- **Changing the notes,** including that Delete removes only the one that you aimed at.

What follows is proved, except where it says "only tested".

- **Paused minutes, and minutes outside service hours, never count.** The time used is exactly the
  minutes in which the clock was running and the customer was in service, even if their hours pass
  midnight. The deadline is the end of the minute that uses up the target. A clock runs or stops as the
  notes up to each minute say, and never runs while its incident is waiting or fixed.
- **A minute counts only within the hours of its own priority, by the customer's clock.** The priority is
  the last one noted by that minute. If it has no hours of its own, the ordinary hours and closed days
  apply, and a customer with no zone goes by the device's. A coming deadline goes by the card's priority.
- **Changing only the priority never changes the time used before that note.** That's so whether you edit
  a note's priority or add a note that names nobody, as long as the clock has a target before and after.
- **The notes say when an incident is fixed or waiting.** It's fixed from a "fixed" until an "opened" or
  "reopened". An open one is waiting from a pause until it's resumed, fixed or reopened, or its latest
  pause ends. The response clock stops at the first "responded" or "fixed".
- **A pause ends at its stated time.** The clocks stay paused until then, unless a note ends the wait
  sooner or pauses them afresh. Once the end has come they run again, but it never reopens an incident
  or restarts a response that's been made. If no note gives an end, only status words move the clocks.
  The end is always after its note. That it's the *first* such time is proved only in a zone whose
  clocks never change, so not in London. That New night keeps the same end is only tested.
- **Each clock has its customer's target.** Each target that applies has one clock. It's the target for
  the latest priority, or else the one for any priority. A response that's been made keeps the target
  that it had then (if it had none, see "Where the brief was silent").
- **A late note takes its place by its stated time, across midnight too.** An incident has all of its own
  notes and no others, in order of time, and its clocks start at the earliest. A morning time with no
  day comes after every evening time.
- **Every incident is in the handover exactly once,** from the time of its first note. It's open unless
  it's fixed, and a fixed one is to check unless its latest note is a fix. Every other line that isn't
  blank is listed as not counted, or among the other notes.
- **An incident that may be back isn't lost.** If any note has followed its last fix by the handover's
  minute, it isn't listed as fixed. One that's to check has a statement for each such note, its clocks
  stay stopped, and it's never picked for a notice.
- **Deadlines are warned of.** An open incident is overdue just when a running or paused clock has used
  up its target. Failing that, it's due soon just when a running clock will do so within the warning
  time. So a paused incident is never due soon, even if its pause is about to end. Any other is on
  track if it has a deadline, paused if a clock is paused, and otherwise has no clock. Its headline is
  about the clock that runs out first.
- **An incident gets a notice when time makes it due soon or overdue.** Picking those incidents is
  proved, and so is that the night counts as under way from its first incident until noon. Showing the
  notice is only tested. One that's made urgent by a new or edited note gets no notice for that.
- **The most urgent come first.** The order is overdue, due soon, no clock, on track and paused. Within
  each it's by deadline, or for paused ones by the least time left. A response that was made late
  doesn't move an incident up, since that clock has stopped. The order of ties, and of those that are
  fixed or to check, is only tested.
- **Each statement is linked to its note.** It has the line number of one of its own incident's notes. It
  quotes that note, or says that it opened the incident, or that it has no words or description. Every
  note with a status word that counts gets a statement, and "Next" is the latest next step. A statement
  can leave out part of its note, and a card doesn't show every remark.
- **Open incidents, and those to check, are carried over.** New night picks all their notes, once each
  and in order. It also picks any incident with a note still to come, and the lines that lack a time, or
  have a status word and no tag. It leaves the other fixed incidents behind. Giving the lines their
  dates is only tested, and so is that each incident then has the same customer and time used. Lines
  under "Other notes" are no part of this rule, and are cleared.
- **Naming another customer doesn't take an incident over.** The latest move holds. With none, the
  incident is the first named customer's, unless an @name that's no customer's began an earlier clause.
  After that, no note with a later time changes its customer except a move. Finding the names is only
  tested, and so is that a name in passing leaves its clocks and its place alone.
- **Hours that are refused never give a deadline.** An entry with no hours, or in which a mistake is
  found, is pointed out, and its incidents have no clock. No two customers share a short name. Two spans
  for one weekday in the same set of hours are found to overlap just when they share a minute. Finding
  the other mistakes is only tested, and so is which entry a line is in.
- **A qualified "fixed" doesn't close an incident.** No word counts as a fix if an ordinary word follows
  it in its clause, and "opened" never counts after a fix in the same note. But where a clause ends is
  only tested, including that it goes on past a bracket or a quote. So is which words are ordinary, that
  "not fixed" doesn't count, and that a plain "fixed" does.
- **A line with a # or INC tag anywhere after its time is a note on an incident.** Cutting the line into
  words and telling which are tags is only tested, and so is that the first tag wins.
- **No status word counts after "next:".** Finding that word in the line is only tested.
- **A pause doesn't count if an ordinary word runs on from its "customer",** apart from the eight that
  may. The claim uses the code's own check for such a word, so that check is only tested. So are the
  caution, and that other pauses do count.

No rule above rests on a check at run time, but no proof says that the page can't panic. An index or a
sum that the compiler couldn't prove safe is checked as it runs, and panics if it's wrong.

### How the rest is tested

Most of it is checked against a model, in site/src/model.tests, that shares no code with the page and
ticks through every minute. It's given random nights, typed out as text. Each has three customers, with
their hours, closed days and targets, and five incidents with priorities, pauses and moves. Over half
the pauses have an end, some priorities have their own hours, and half the customers their own zone.
Most nights are near a real change of the clocks.

- Each incident's customer, priority, hours, targets, time used, deadlines, standing and place must be
  the model's, and so must the end of its pause.
- After being carried over once or twice, each must still be the model's, as if the night had never changed.
- A few such nights are read back from the page in Chromium, in their real time zones.

Everyday wording, and the cautions about it, have random tests of their own. The other cautions, and
the rest of what's shown, saved, copied or printed, are tested on examples.

## Where the brief was silent

- **A night runs from noon to noon.** Earlier notes take a weekday or a date, up to two years away.
  A note that's carried further than that is listed as not counted.
- **The handover follows the present until noon.** If the night is over, or all its notes are more than
  15 minutes ahead, it's as of the handover time or the last note, and no notices are raised.
- **A closed day runs from midnight to midnight,** even where the hours run overnight.
- **Times are in the device's time zone,** and so are service hours unless their entry has a `zone`. A
  night when the clocks change is counted in real minutes, and `01:30*` is the second 01:30. Clock
  changes are followed for two years each way, so a deadline beyond that can be an hour out.
- **There are two clocks,** to respond and to fix. Both start at the incident's earliest note. Only
  waiting on the customer, or a bare "on hold" or "paused", pauses them. Time between a fix and a
  reopening doesn't count.
- **The latest priority sets the targets** for all the time used, except that a response that's been
  made is judged by the priority it had then. If it had none, that's the customer's target for any
  priority, so raising it to P1 can't turn "met" into "missed". Only if there's no such target is it
  judged by the first priority that's given afterward.
- **A clock that has used all of its target is overdue,** but one that stops on that minute has met it.
  "Due soon" is an hour ahead, unless the settings say otherwise.
- **Nothing is guessed.** An incident with no customer or target, or whose customer's entry has a
  mistake, is listed with "No clock". Lines with no time, status words with no tag, and notes whose time
  hasn't come are listed above the incidents, and aren't counted. While the slider is back in the night,
  only the number of later notes is given.
- **Only one night is kept.** Undo can bring back the last, until the page is reloaded or another tab
  changes it.
- **A reload keeps the notes, the customers and the settings,** but not a note that's half typed. Saved
  notes that can't be read are set aside, and the example is shown. A saved night is always read by
  today's rules, including those for tags and hours.

## The code

In site/src, rules/ has the clocks and the handover, reading/ reads typed text, and wording/ writes
the answers. None of those has vars or views, and each claim is beside the code that it's about,
apart from those in rules/promises.stet, which span several files.
state/ has what's saved and what's showing, and views/ draws it.

The page uses Stet's look, icons, panes, code field, undo, tabs, dialog, toasts, tooltips and combobox.
It leaves extra/data_table, since the handover is cards in one order that mustn't be sorted or filtered
away, and widgets/shortcuts, since its only keys belong to fields. The list of notes isn't a code
view, which can't color this shorthand or put a caution under a line, though "Edit as text" is one.
