# Reviews

Each review is of the commit that it names. The bugs that remain today are under Limits in README.md.

## 9 January 2027, at afbed97

I read the code and its claims, and tried the page in Chromium. That covered everyday wording that
resembles shorthand, the limits in README.md, and pauses' ends across clock changes and New night. I
also edited, deleted and undid notes, and tried two tabs, full storage, a saved night cut short, and
2,000 pasted notes (about 4 s). Without the page, 40,000 nights of jumbled shorthand gave no panic, and
New night changed none of their open incidents' clocks or ends. I found no fault in the clocks' sums
or the order. Most of the bugs are in reading a note's words.

Unless it says otherwise, a case is in Europe/London on the night of Thursday 7 January 2027, as of
07:00, with TICKET.md's Harbour Dental. Its line is added to these, which give "Fix overdue by 5h":

    22:00 #1 opened @harbour P1 Server down
    22:10 #1 responded

### Bugs, worst first

**1. A partial fix closes the incident if the next word begins with a dot or `>`.**

- Input: `22:30 #1 fixed .NET error on one of the three tills`.
- Right: still overdue, with a caution, as it is with `NET` for `.NET`. README.md says that a "fixed"
  that its clause goes on to qualify never takes an incident out of the open list. This dot is part of
  a name, and no writer would take it for the end of a clause.
- Seen: "Nothing is open." and "Fixed, within target", with no caution. New night then drops all three
  notes. `resolved >50% of the mailboxes` and `closed .ost file and retried` also close it, and `paused
  .pst export` pauses it.

**2. A status word after "next:" can count, so a plan closes the incident.**

- Input: `22:30 #1 next: if the ping holds, resolved`, with a second customer, `Next Step Recruitment`,
  who has `hours 24/7` and no part in #1.
- Right: still overdue, with a caution and a "Next" line, as it is if that customer is `Step
  Recruitment`. README.md says that no status word counts after "next:".
- Seen: "Nothing is open." and "Fixed, within target", with no caution. With that customer, `next:
  chase the ISP` gives no "Next" line either. Whoever the customers are, `rebooted it next: if stable,
  resolved` and `next:ping it, resolved` also close it with no caution.

**3. Waiting on a vendor or a machine pauses the clocks.**

- Input: `22:30 #1 waiting for customer service at BT to call back`.
- Right: still overdue. Shorthand says "Waiting on anyone else doesn't" pause the clocks, and README.md
  doesn't have this among its limits.
- Seen: "Fix clock paused, 3h 30m left", with no caution. So it is for `waiting on customer support at
  Microsoft`, `waiting for the client PC to reboot` and `waiting on user sync to finish`.

**4. After `a.m.`, the rest of a pause's end is dropped without a caution.**

- Input: `22:30 #1 woc until 2 a.m. Monday`.
- Right: paused with no end, and the caution that shows how to write the time, as `until 9am Monday`
  gets. TICKET.md asks for that when anything else comes after the `until`.
- Seen: the pause ends on Friday at 02:00, and it's "Fix overdue by 1h 30m", with no caution. So agreed
  paused minutes count against the target. `until 2 a.m. or so` gives the same.

**5. A card can leave out what the incident is.**

- Input: only `22:00 #1 Sam called, opened @harbour P1 Server down in reception`.
- Right: the card says somewhere that the server is down, since that's what is being handed over.
- Seen: its title is "Sam called", and its one statement is "Opened as P1". The copied text has the
  fault only under "The notes as typed". With `now opened @harbour P1 Server down in reception`, the
  title is "Now".

**6. A double click on Delete deletes two notes.**

- Input: add `22:30 #1 woc` and `23:00 #1 customer replied`, and double-click Delete on note 3.
- Right: only that note goes. A double click is already how a note is edited, so it's an easy slip.
- Seen: both go, with no message. One Undo brings back only the reply, and it takes a second to get
  the pause back.

**7. `00:30 am` isn't read as a time, and spoils the rest of its note.**

- Input: `00:30 am #1 responded`, in place of the 22:10 note.
- Right: the response is made at 00:30. README.md says that an am straight after a note's time is part
  of it.
- Seen: the response clock runs on, and the card says "Am #1 responded". The note does get a caution.

### For the owner to decide

I saw each of these. They follow today's rules, but could hurt the morning. None gets a caution unless
it says so.

- **Should a pause that's about to end be warned of?** For a P1 opened at 22:00, `01:59 #1 woc until
  07:01` is listed as paused at 07:00, as TICKET.md asks. It runs out at 07:02.
- **Should an end that's nearly read get a caution?** `waiting on customer for logs until 02:00` has no
  end, so it shows 3h 30m left when it ran out at 05:30. `woc until 08:00 (Mon)` and `woc until 08:00,
  Monday` end on Friday.
- **Should a reminder take a pause's end away?** After `woc until 02:00`, the note `01:00 #1 still
  nothing, waiting on customer` leaves it paused for good. The list of notes has a caution, but the
  preview has none.
- **Should `harbour closed, will call at 8` close the incident?** It does, though it's about their office.
- **Should a bracket or a quote end the clause of a pause or a response?** `on hold (with BT)` and
  `paused "Nightly" backup job` pause the clocks, and `not (yet) responded` meets the response target.
- **Should words that only begin like shorthand count?** `ACK packets dropped` is a response. `P2 port
  on the switch is flapping` turns the overdue P1 into a P2 that's on track.
- **Should a short name that's an everyday word pause the clocks?** On an incident of New Forest Vets,
  `waiting for new disk from Dell` does. The limit in README.md only mentions whose an incident is.
- **Should a note raise a notice?** One that's made due soon or overdue by `raised to P1` raises none.
- **Should a card show every remark?** It has only the latest, so `DO NOT reboot, RAID is rebuilding`
  leaves the card as soon as another follows.
- **Should the page say when a saved night can't be read?** It shows the example as on a first visit.
  The old text is kept in the browser, but the page has no way to get at it.

These limits, which you've already accepted, still give a wrong handover with no caution: `fixed, but
only one till`, `fixed... maybe`, `DNS: resolved`, `checking. #2: fixed`, `ISP says "waiting on
customer"`, `#1 23.40, woc`, `opened new laptop for harbour` with New Forest Vets, and a `zone EST`
with no indent between two `hours` lines.

## 9 January 2027, at ddcb427

This is a second look at the same code, so the seven bugs above still stand. I went where that review
didn't, in Chromium: the list of customers, how a note finds its incident and its customer, the field
for new notes, and a note's editor. I also tried the clock passing the handover and noon, New night at
different hours, notices, a phone's width, and printing to PDF.

5,000 jumbled lists of customers and 5,000 jumbled drafts gave no panic. With 1,000 customers, 1,000
notes on one incident or a note of 5,000 words, loading and each key took under a second. I too found
no fault in the clocks' sums or the order.

The night, Harbour Dental and the two notes are as above, unless a case says otherwise.

### Bugs, worst first

**1. A tag after "next:" or "todo" isn't seen, so an incident that's back stays fixed.**

- Input: `23:00 #1 fixed` and `06:30 next: call Sam, #1 is down again`.
- Right: #1 is to check and is carried over, as it is without the `next:`. README.md says that a tag
  with # can come later in the note, and that even a next step makes an incident one to check.
- Seen: "Nothing is open." and "Fixed, within target", with no caution. The line is under "Other
  notes", and New night drops all four. While #1 is open, `06:30 todo #1 chase the ISP` and `06:30
  next: chase the ISP about #1` give its card no "Next" line, and New night drops them too.

**2. A mistaken line after a blank line leaves its customer with a wrong deadline.**

- Input: this entry, in place of Harbour Dental's.

      Harbour Dental
        hours Mon-Fri 08:00-18:00
        respond 1h fix 8h

        P1/P2 hours 24/7
        P1 respond 30m fix 4h

- Right: "No clock", as it is without the blank line. README.md says that a mistake gives all the
  customer's incidents that. The blank line itself is allowed: with `P1 hours`, it's "Fix overdue by 5h".
- Seen: on track, "Fix due Fri 16:00", with no warning in the handover. The sound P1 targets are
  ignored too. Customers says only "P1/P2 hours 24/7 needs a line such as: hours 24/7". A `P0 hours
  24/7` or a `timezone Australia/Sydney` after a blank line also leaves a deadline.

**3. A customer's full name can give the incident to another customer.**

- Input: add `Harbour Vets @vets`, with `hours 24/7` and `respond 30m fix 4h`. The first note is `22:00
  #1 opened Harbour Vets P2 Server down`.
- Right: it's Harbour Vets', and overdue by 5h, as it is with just `Vets`. At the least it needs a
  caution. README.md says that an incident belongs to the first customer that its notes name.
- Seen: it's Harbour Dental's, and on track, "Fix due Fri 16:00", with no caution.

**4. After a mistyped @name within a clause, a customer named in passing takes the incident.**

- Input: add `Northgate Logistics`, with `hours 24/7` and `respond 30m fix 4h`. The first note is `22:00
  #1 opened P2 VPN down at @nortgate, same as harbour`.
- Right: "No clock", as it is for `opened @nortgate P2`. README.md says that a bare name isn't taken
  after an @name that's no customer's. Spelled correctly, it's Northgate's, and overdue by 5h.
- Seen: it's Harbour Dental's, and on track, "Fix due Fri 16:00", with no caution. The same happens
  when `same as harbour last week` is a later note.

**5. Delete can remove the wrong note.**

- Input: add `22:20 #1 typo`, `22:30 #1 woc` and `23:00 #1 customer replied`. Edit note 3 and clear its
  text. With its editor still open, click once on Delete for note 4.
- Right: the cleared note goes, and so does the `woc`, or else the click does nothing more.
- Seen: the cleared note and `customer replied` go, and the `woc` stays. The overdue P1 becomes "Fix
  clock paused, 3h 30m left", with no message.

**6. A customer whose name begins with "Fix" or "Response" stops the clocks of the one above.**

- Input: at the end of Harbour Dental's last line, press Enter twice and type `Fix Auto`, then `hours
  24/7` and `respond 1h fix 8h`. The field indents each of these lines by itself.
- Right: a second customer, as `Kestrel Hotels` is when it's typed that way. #1 is still overdue.
- Seen: there are no customers, and #1 has "No clock". The messages are about targets and overlapping
  hours, and not the name. So it is for `Response Logistics`, and for `P3 Charity @charity` even with
  no indent.

**7. A note with no time is refused if an address and port follow its tag.**

- Input: type `#1 10.0.0.5:443 is refusing` as a new note.
- Right: it gets the present, as README.md says of a note with no time.
- Seen: "Not added, since its time can't be read."

**8. A long link is cut off in the printed notes.**

- Input: a note with a link that has about 140 characters before its `?`, printed on A4.
- Right: the link wraps, as it does in the list of notes.
- Seen: under "The notes as typed", it runs off the right edge, and the end of that line is lost.

### For the owner to decide

I saw each of these. They follow today's rules, and none gets a caution unless it says so.

- **Should a # in the middle of a sentence be a tag?** `23:00 nightly backup job #1 rerun, resolved` and
  `23:00 SQL01 disk #1 replaced, fixed` each close the overdue P1, though they aren't about it.
- **Should a time further along a note get a caution?** After a `woc` at 22:30, `#1 customer replied at
  23:40` is typed at 03:00 and stamped 03:00. The P1 is then on track for 06:30, when it's due at 03:10.
- **Should "till" be read as "until"?** `22:30 #1 woc till 02:00` is paused for good.
- **Should a vendor's priority count?** `23:00 #1 opened a P2 ticket with Microsoft` turns the overdue
  P1 into a P2 that's on track. Its only caution is that #1 was open already.
- **Should an @name in passing beat a bare name before it?** `opened harbour P1 Server down, same as
  @northgate last week` is Northgate's.
- **Should a line with a customer and a priority, but no tag, be listed as not counted?** `23:00
  @harbour P1 tills are down` is only under "Other notes", which New night clears.
- **Should a note with a time be cautioned once its night is over?** If New night is forgotten, `23:00
  #1 fixed` on Friday evening goes to Thursday, and it's "Fixed, within target". The only sign is the
  banner that says the night has ended.
- **Should a dated reminder move the handover?** With `2027-01-20 22:00 planned firewall upgrade`, the
  handover jumps to 20 January at noon on Friday, and a P2 goes from 3h overdue to 89h. New night
  drops that reminder, even while it's listed as "Not counted yet".
