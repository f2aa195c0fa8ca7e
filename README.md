# Night Shift Handover

This page is for a technician who covers IT support through the night. You type quick notes as
things happen, and it turns them into the morning's handover. Each incident gets a timeline, and
clocks that follow its customer's service hours and targets. The most urgent incident comes first.

The page has no server, and keeps your notes in the browser. It's written in Stet, whose pages are
experimental, and has only been tried in Chromium.

## Starting it

You need Stet, and Node 22.15 or later. Run the first of these commands in this folder, and open
http://127.0.0.1:8080. Your first visit shows an example night.

    stet run --watch    # serves the page
    stet test           # runs the tests
    stet prove          # proves the claims
    stet release        # writes the site to site/dist

## From a few notes to a handover

Choose **Start your own**, and then **Start**. Open **Customers**, and replace what's there with
this entry. It gives the bakery's service hours, and how long you have to respond to a P1 and to fix
it.

    Miller's Bakery @millers
      hours daily 05:00-14:00
      P1 respond 30m fix 2h

Open **Notes**, and add these lines. You can type them one at a time, or paste them all and choose
**Add**. Each has a time, a tag that says which incident it's about, and what happened.

    04:30 #1 opened @millers P1 Tills are down
    05:10 #1 responded
    05:30 #1 waiting on customer to restart the router
    06:15 #1 customer replied. next: swap in the spare

Choose **Handover at 07:00**, and the handover has one card. **Copy** gives you this text, with the
night's dates above it and your notes below it.

    1 open: 1 due soon.

    OPEN
    #1, Miller's Bakery, P1: Tills are down [1]
      Fix due 07:45 (in 45m)
      Response: 10m of 30m, met
      Fix: 1h 15m of 2h, 45m left
      Hours: daily 05:00-14:00
      04:30 Opened as P1 [1]
      05:10 Responded [2]
      05:30 Waiting on customer to restart the router [3]
      06:15 Customer replied. next: swap in the spare [4]
      Next: Swap in the spare [4]

The half hour before the bakery's hours began doesn't count, and nor does the pause from 05:30 to
06:15. That leaves 30 minutes before the pause and 45 after it. The number after each statement is
its note's, and on the page it's a link. Add `06:50 #1 fixed`, and the incident moves to the fixed
ones.

On a real night you can leave out the time, and the note gets the present. The clocks run while the
page is open, and a notice tells you when an incident becomes due soon or overdue. **Shorthand**
lists the words that you can use, **Timelines** accounts for the minutes between notes, and the
slider shows any minute of the night. You can also download or print the handover. The next evening,
**New night** carries over what's unfinished.

## What is proved, and what is only tested

Most proofs start from notes and customers that have already been read, and end with the handover's
figures and lists. So unless a rule below says otherwise, these parts are only tested:

- **Reading what you type is tested.** That covers a note's time, tag, status words, `until`,
  priority and names, and a customer's hours, closed days, zone and targets. A note that's misread
  gives a wrong handover, and no proof will notice. The known cases are under [Limits](#limits).
- **Asking the browser for the time and for time zones is tested,** and so is finding the real
  minute for a typed time when the clocks change.
- **Showing the answers is tested.** That covers a card's words and figures, including "met" and
  "missed", and the summary, the cautions, the notices, the chart and Timelines. It also covers all
  that's copied, printed or saved, and changing the notes.

### What must always hold

Each of these rules is proved, except where it says "only tested". None rests on a check at run
time, but no proof says that the page can't panic, as it would on a wrong index or a sum that's too
large.

1. **Paused minutes, and minutes outside service hours, never count.** The time used is exactly the
   minutes in which the clock was running and, by the customer's own clock, within the hours of the
   priority that the incident had then. The deadline is the end of the minute that uses up the
   target.
2. **Changing only the priority never changes the time used before that note.** That's so whether
   you edit a note's priority or add a note that names nobody, if the clock has a target before and
   after.
3. **The notes say when a clock runs, and it never does while its incident is waiting or fixed.** An
   incident is fixed from a "fixed" until an "opened" or "reopened". An open one is waiting from a
   pause until it's resumed, fixed or reopened, or its latest pause ends. The response clock stops
   at the first "responded" or "fixed".
4. **A pause ends at its stated time,** unless a note ends it sooner or pauses afresh. The end is
   after its note, and never reopens an incident or restarts a response that's been made. That it's
   the *first* such time is proved only where the clocks never change, so not in London. It's the
   same real minute after New night as before it, which is only tested.
5. **Each target that applies has one clock,** and it's the customer's target for the right
   priority, as [The clocks](#the-clocks) explains.
6. **Hours that are refused never give a deadline.** An entry with no hours, or in which a mistake
   is found, is pointed out, and all its incidents have "No clock". No two customers share a short
   name. Two spans for one weekday in one set of hours are found to overlap just when they share a
   minute. Finding the other mistakes is only tested, and so is which entry a line is in.
7. **A note with a # or INC tag belongs to an incident,** wherever the tag stands after its time.
   Cutting the line into words, telling which are tags, and that the first wins, are only tested.
8. **A late note takes its place by its stated time, across midnight too.** An incident has all of
   its own notes and no others, and its clocks start at the earliest.
9. **A fix never counts if an ordinary word follows it in its clause, and no status word counts
   after "next:".** Nor does "opened" count after a fix in the same note. Finding "next:", where a
   clause ends and which words are ordinary are only tested, and so is that a plain "fixed" counts
   and "not fixed" doesn't.
10. **A pause doesn't count if an ordinary word runs on from its "customer",** apart from the
    [eight that may](#pauses). The claim uses the code's own check for such a word, so that check is
    only tested. So is that other pauses do count.
11. **Naming another customer in passing never changes an incident's customer, clocks or place.** It
    keeps its first customer until a note [moves it](#whose-an-incident-is). Finding the names is
    only tested, and so are the clocks and the place. After a fix, such a note makes the incident
    one to check, as any note would.
12. **Every incident is in the handover exactly once,** from the time of its first note, as open, to
    check or fixed. Every other line that isn't blank is listed as not counted or among the other
    notes.
13. **Once a note has followed its last fix, an incident is never shown as simply fixed.** Unless
    it's been opened again, it's to check, with a statement for each such note. Being to check never
    changes its time used, and it's never picked for a notice.
14. **Deadlines are warned of.** An open incident is overdue just when a running or paused clock has
    used up its target. Failing that, it's due soon just when a running clock will do so within the
    warning time. Any other is on track if it has a deadline, paused if a clock is paused, and
    otherwise has no clock. Its headline is about the clock that runs out first. It's picked for a
    notice when time makes it due soon or overdue, and the night counts as under way until noon once
    an incident has begun. Showing the notice is only tested.
15. **The most urgent come first.** The order is overdue, due soon, no clock, on track and paused.
    Within each it's by deadline, or for paused ones by the least time left. A response that was
    made late doesn't move an incident up. The order of ties, and of those that are fixed or to
    check, is only tested.
16. **Each statement is linked to one of its own incident's notes.** It quotes all or part of that
    note, or says that it opened the incident, or that it has no words or description. Every note
    with a status word that counts gets a statement, and "Next" is the latest next step.
17. **Carrying over never leaves behind an incident that's open or to check.** New night picks all
    its notes, once each and in order. It also picks any incident with a note still to come, and the
    lines that lack a time, or have a status word and no tag. It leaves the other fixed incidents
    behind. Giving the lines their dates, so that the customer and the time used stay the same, is
    only tested.
18. **Delete never removes any note but the one that you aimed at,** which is the one that was there
    as you pressed it. This is only tested.

### How the rest is tested

Most of it is checked against a model, in site/src/model.tests, that shares no code with the page
and ticks through every minute. It's given random nights as text, with priorities, pauses, moves,
other zones and changes of the clocks. Each incident's customer, clocks, standing and place must be
the model's, even after it's carried over twice. A few such nights are also read back from the page
in Chromium.

Everyday wording, and the cautions about it, have random tests of their own. The other cautions, and
the rest of what's shown, saved, copied or printed, are tested on examples, including the one above.

## The rules in detail

The exceptions to these rules are under [Limits](#limits).

### Times

- **A night runs from noon to noon,** and its notes can come in any order. Of two in one minute, the
  later is the one that's typed further down. An earlier note takes a weekday or a date, up to two
  years away. One that's carried further than that is listed as not counted.
- **In the example night, a new note with no time gets the minute that's showing.**
- **In a note, `5:00` is five in the morning,** and `Thu 24:00` is the end of Thursday. An am or pm
  straight after the time is part of it, as in `10:14 pm` or `10:14 p.m.`, if the hour is from 1 to
  12 and no punctuation comes between. So `09:00, PM called` is at nine in the morning, and the page
  adds that comma when it writes a time before such a word.
- **Notes, and every time that's shown, are in the device's time zone.** A night when the clocks
  change is counted in real minutes. `01:30*` is the second 01:30, and a time that's skipped is read
  as an hour on.

### Tags and next steps

- **A note's first tag wins,** even if it's in a next step.
- **Without a # or INC, a tag must be a first word of letters and digits with a hyphen,** such as
  `TKT-55`. So `SQL01 rebooted` is among the other notes, and `TKT55 opened` is listed as not
  counted. So is `SQL01 23:00 rebooted`, since only a tag may come before the time.
- **"next:" or "todo:" begins a next step wherever it stands,** with or without spaces round it.
  Neither ever names a customer, though `@next:` does. Without its colon, "todo" begins a step at
  the start of a clause or after punctuation. The step runs to the end of the note.

### Status words

A status word, such as "opened" or "fixed", only counts at the start of a clause, and never inside a
longer word such as `reopened/escalated`. One that's passed over gets a caution, in the preview and
in the list of notes.

A clause ends at a comma, or at punctuation such as a colon, a dash or a bracket that has a space
beside it. But punctuation with a space before it and a word straight after it, as in `.NET` or
`>50%`, ends no clause unless it's a comma, a semicolon, a bracket or a quote. So `fixed - new
cable` closes an incident, and `fixed -new cable` doesn't.

Every word is *ordinary* except the tag, the short name of the incident's customer, a priority,
"now" and a status word that counts. So a colleague's @name is ordinary, and so are the first two
words of "raised to P1".

- **"Fixed" and "resolved" must not be qualified.** `new cable, fixed` and `fixed, renewed the
  certificate` close an incident. `fixed one of the three tills`, `fixed by a restart`, `not fixed`,
  `fixed?` and `fixed, still slow` don't. After a remark, a "now" or another status word, one must
  also end its clause or have "now" straight after it.
- **A bracket or a quote doesn't end the clause of a "fixed", "resolved" or "closed".** So `not
  (yet) fixed`, `fixed (one of three)` and `ISP says "resolved"` leave an incident open.
- **"On hold", "paused" and "closed" count only as a whole clause, with no ordinary word before them
  in the note.** `responded, on hold` and `on hold, site is locked` pause the clocks. `called ISP,
  on hold` doesn't, and `checked port 443: closed` doesn't close the incident.
- **`fixed, opened port 443` closes an incident,** since "opened" is passed over there. `fixed,
  reopened` leaves it open, and "opened" in a later note opens it again.

### Pauses

- **Only waiting on the customer, or a bare "on hold" or "paused", pauses the clocks.** `customer
  replied` or `resumed` starts them again.
- **Pause words that end in "customer", "cust", "client" or "user" don't count if the next word in
  their clause is ordinary,** unless it's `to`, `for`, `about`, `until`, `till`, `reply`, `response`
  or `approval`. So `waiting for customer service at BT` gets a caution, and `waiting on customer
  for logs` pauses the clocks. Any word may follow `woc`, or a name as in `waiting on Harbour
  Dental`.
- **Any pause may have `until` and a time straight after it, ending the clause,** as in `on hold
  until Mon 08:00, site is locked`. The clocks then start again by themselves, and nothing is added
  to the notes. To any other status word those are ordinary words, so `on hold until Mon 08:00,
  closed` is no fix.
- **The end is written as `02:00`, `2am`, `2:30 pm` or `Mon 08:00`.** It's the first such time after
  the note's stated time, so `22:30 #1 woc until 22:30` lasts a day.
- **With anything else after that `until`, the pause has no end,** and "on hold" or "paused" doesn't
  pause at all. A caution shows how to write the time. That goes for `until morning`, `until 02:00
  or so`, a date, a bare number such as `0200`, and punctuation round the `until`.
- **Any other `until` in a pause's clause gets that caution too, and so does a `till` with a time
  straight after it.** So `woc till 02:00` and `waiting on customer for logs until 02:00` pause with
  no end. `waiting on customer to restart the till` isn't cautioned.
- **Before its end, the incident is listed as any paused one is,** so it's never due soon, and one
  that's overdue stays overdue. Its headline is "Fix clock paused until 02:00". From that minute on,
  all that's shown follows the running clocks, and a later reply gets the caution that it wasn't
  waiting.
- **The latest note that pauses the clocks says when they start again.** A later `until` moves the
  end, either way. A later pause with no `until` takes the end away, and gets a caution in the list
  of notes. Within one note, `on hold until 02:00, waiting on customer for logs` keeps its end.

### Priorities

- **A priority, from P1 to P5, counts at the start of a clause or anywhere after "opened".** Only
  words such as `raised to P1` replace one in the same note. Any other, as in `upgraded to P1`, gets
  a caution.
- **A priority applies from its note's stated time,** even if the note was typed late, or falls in a
  pause or after a fix.

### Whose an incident is

- **An incident belongs to the first customer that its notes name,** by stated time, even one whose
  entry has a mistake. Within a note the first customer's @name wins, or else the first bare name.
  Only a short name is looked for, and not a full one.
- **A later note moves it only if it has nothing but its time, the tag, one customer's @name and
  perhaps a priority,** as in `23:00 #1 @harbour`, with no question mark. The latest move holds, and
  every minute is judged by that customer's entry.
- **Another customer's name is an ordinary word.** On Northgate's incident, `harbour fixed`,
  `waiting on @harbour` and `@harbour P1 was the same` change nothing. Such an @name gets a caution
  that says who keeps the incident and how to move it. A note from before a move isn't cautioned for
  naming the customer of its own time.
- **An @name that's no customer's never takes an incident.** At the start of a clause it gets a
  caution, and since it may be a slip for a customer, a bare name after it isn't taken instead. Both
  `opened @nortgate, same as harbour` and `@sam opened kestrel` have "No clock".

### Customers

An entry is a name, followed by its settings in any order. This one has every kind. A mistake is
shown on its line.

    Wattle Mining
      zone Australia/Sydney
      hours Mon-Fri 09:00-17:00, Sat 09:00-13:00
      closed 2027-12-27
      P1 hours 24/7
      P1 closed 2027-12-25
      P1 respond 30m fix 4h
      respond 1h fix 12h

- **A customer's short name is the one that's given with an @,** or else its name's first word apart
  from "The".
- **Every entry needs an `hours` line.** These ordinary hours serve any priority that has none of
  its own, and the minutes before an incident has a priority.
- **`P1 hours` gives a priority its own hours** in place of the ordinary ones. It takes all that
  `hours` takes, and several lines add up.
- **`closed` applies only to the ordinary hours,** and `P1 closed` is a mistake if the entry has no
  `P1 hours`. A closed day runs from midnight to midnight, even where the hours run overnight.
- **A range of weekdays is written `Mon-Fri`, and closed days are listed one by one.** `Mon -> Fri`
  and `closed 2027-12-24 - 2027-12-28` are mistakes, and so is a target of `.5h`.
- **A span of hours is a mistake if either time has a one-digit hour without am or pm,** unless the
  other is written with an hour from 13 to 24. So `9:00-5:00` has to be `09:00-17:00` or `9am-5pm`,
  but `9:00-17:00` and `22:00-6:00` are fine.
- **Two spans that are given for the same weekday and share a minute are a mistake,** even on
  separate lines. So `daily 08:00-18:00, Sun 10:00-14:00` is refused until its first part is
  `Mon-Sat`. The message is on the line with the later span, and names its first such weekday,
  counting from Monday. A span that runs past midnight may overlap the next day's, and a priority's
  hours may overlap any other set. `Mon-Fri, Wed 08:00-18:00` is only one span.
- **`zone` puts all of an entry's hours and closed days in that time zone,** in place of the
  device's, and follows its clock changes. Its name is `UTC`, or one with a slash that the browser
  knows, in upper or lower case. Anything else is a mistake, including `EST`, `+11:00` and a second
  `zone` line.
- **A customer's name can begin with "Zone".** Where a name could stand, such a line is a zone if it
  names a known one, or has a small z and one word with a slash. Otherwise it's a name if it has an
  @name, or if it and the entry above each have their `hours`. So is a `Zone Fitness` with no hours
  yet, if it follows a blank line with no indent. An indented line straight under another is never a
  name.

### The clocks

- **There are two clocks, to respond and to fix. The latest priority sets their targets,** for all
  the time used. If it has no target of its own, the one for any priority applies. A coming deadline
  assumes that the priority will stay as it is.
- **A response that's been made is judged by the priority that it had then.** If it had none, that's
  the customer's target for any priority, so raising it to P1 can't turn "met" into "missed". Only
  if there's no such target is it judged by the first priority that's given afterward.
- **A clock that has used all of its target is overdue,** but one that stops on that minute has met
  it. "Due soon" is an hour ahead, unless the settings say otherwise.

### The handover

- **The handover follows the present until noon.** If the night is over, or all its notes are more
  than 15 minutes ahead, it's as of the handover time or the last note, and no notices are raised.
  Nor is one raised for an incident that's made urgent by a new or edited note.
- **A card gives the hours that apply at the handover's minute,** and so does the copied text. It
  adds the priority if they're its own, and the zone as typed, as in `Hours: 24/7 (P1,
  Australia/Sydney)`. A card doesn't show every remark, but Timelines does.
- **A fixed incident is *to check* when its latest note has no fix that counts,** since words can't
  settle whether it has come back. Any note will do it, even a next step, a priority or a move. A
  note of `reopened` opens it again, and one of `closed` puts it back among the fixed.
- **Those to check are listed between the open and the fixed,** and the summary counts them. They go
  oldest first, as fixed incidents do. Each note since the fix gets a caution, in the preview and in
  the list of notes. That list goes by the whole night, wherever the slider is.
- **Nothing is guessed.** An incident with no customer or target is listed with "No clock". Lines
  with no time, status words with no tag, and notes whose time hasn't come are listed above the
  incidents, and aren't counted. While the slider is back in the night, only the number of later
  notes is given.

### Keeping the notes

- **A double click, a double tap or a held key on Delete removes one note,** and Undo brings it
  back.
- **New night carries over what's unfinished unless you clear its box,** which starts cleared in the
  example night. Lines under "Other notes" are always cleared.
- **Only one night is kept.** Undo can bring back the last, until the page is reloaded or another
  tab changes it.
- **A reload keeps the notes, the customers and the settings,** but not a note that's half typed. A
  saved night is always read by today's rules. If it can't be read, it's set aside and the example
  is shown.

## Limits

Wording can't settle everything.

- `DNS: resolved`, `fixed, but only one till`, `fixed... maybe` and `harbour closed, will call at 8`
  close an incident, and so does `checking. #2: fixed` on #1.
- `ISP says "waiting on customer"` and `on hold (with BT)` pause the clocks. `not (yet) responded`
  and `ACK packets dropped` count as a response.
- `P2 port is flapping` and `opened a P2 ticket with Microsoft` make an incident a P2.
- A tag in a next step takes the whole note, status words included. So `backup rerun, resolved.
  next: look at #1` closes #1, as `backup job #1 rerun, resolved` does.
- A tag that's run into other text, as in `re:#1` or `'#1'`, isn't one, and nor is a customer's
  short name. With no tag, `@harbour P1 tills are down` is only under "Other notes".
- `DC-01 rebooted` makes an incident, and so does a server whose name begins with INC.
- Only one word after "customer" is looked at. So `waiting for the client to reboot` and `waiting
  for user response from the API` pause the clocks when they're about a machine, and so does
  `waiting for the client (PC)`. A real wait such as `waiting on customer confirmation` doesn't, and
  is cautioned.
- `woc till morning` has no end and no caution, and nor has an `until` in a later clause, as in
  `woc, site is shut until 08:00`. `woc until 08:00 (Mon)` ends at the first 08:00.
- A short name that's an everyday word needs no @. With a customer called New Forest Vets, `opened
  new laptop for kestrel` is theirs, and `waiting for new disk` pauses their incident. Giving them a
  name such as `@nfv` avoids that.
- `#1 23.40, woc` gets the present, since after a tag a bare number isn't a time, and so does `#1
  customer replied at 23:40`. On Thursday night, `Fri 16:05` is tomorrow and not last week.
- If you forget New night, a note with a time goes to the night that's over. Once a night is over, a
  reminder with a later date moves its handover to that date.
- With no indent, a mistaken `zone EST` between two `hours` lines is read as a new customer.
- `09:00-05:00` runs overnight, and `00:00-00:00` is all day.
- Clock changes are followed for two years each way, so a deadline beyond that can be an hour out.

### Known bugs

The first four can give a wrong deadline with no warning in the handover.

- **A mistaken line after a blank line in a customer's entry can be read as a new customer.** After
  a blank line, `P1/P2 hours 24/7`, `P0 hours 24/7` or `timezone Australia/Sydney` cuts the entry
  short. The customer keeps a clock from the lines above, and only Customers says that anything is
  wrong.
- **A full name can give an incident to another customer.** With Harbour Dental and `Harbour Vets
  @vets`, `opened Harbour Vets P2` is Harbour Dental's. Write `@vets`.
- **A mistyped @name within a clause is only an ordinary word.** So `VPN down at @nortgate, same as
  harbour` is Harbour Dental's.
- **What follows `a.m.` or `p.m.` isn't part of a pause's end,** since the last dot ends the clause.
  `woc until 2 a.m. Monday` ends at the first 02:00, with no caution, and so does `until 2 a.m. or
  so`. Write `until Mon 2am`.
- **A customer's name that begins like a target can be read as one.** With an indent, `Fix Auto` or
  `Response Logistics` becomes a mistake in the entry above, whose incidents get "No clock". So does
  `P3 Charity @charity`, even with no indent.
- **A card can leave out what the incident is.** `Sam called, opened @harbour P1 Server down` has
  the title "Sam called", and its statement is just "Opened as P1".
- **`00:30 am` isn't read as one time.** The "am" is an ordinary word, so a status word in its
  clause is passed over, with a caution.
- **A new note with no time is refused if its first or second word looks like one,** as in `#1
  10.0.0.5:443 is refusing`. Give it a time.
- **A very long link is cut off** in the printed notes.

## The code

In site/src, reading/ reads typed text, rules/ has the clocks and the handover, and wording/ writes
the answers. None of those has vars or views. Each claim is beside the code that it's about, apart
from those in rules/promises.stet, which span several files. state/ has what's saved and what's
showing, and views/ draws it. The tests share helpers.tests, and those of everyday wording are in
everyday/.

To follow a note through reading/, start at line.stet. It has words.stet cut the line into words,
stamp.stet read its time and shorthand.stet give each word a role. From the roles, meaning.stet
builds the note, pieces.stet finds its colors and cautions.stet its cautions. For customers, start
at customers.stet.

The page uses Stet's look, icons, panes, code field, undo, tabs, dialog, toasts, tooltips and
combobox. It leaves extra/data_table, since the handover is cards in one order that mustn't be
sorted or filtered away, and widgets/shortcuts, since its only keys belong to fields. The list of
notes isn't a code view, which can't color this shorthand or put a caution under a line, though
"Edit as text" is one.
