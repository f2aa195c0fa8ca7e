// How to write notes and customers. The examples are colored by the same code that reads real
// notes.
import ../reading/line { read_line }
import ../state/desk
import ./shorthand { Shorthand }

pub const note_examples: List<(Text, Text)> = [
  (
    "22:14 #41 opened @acme P2 VPN is down",
    "Starts the response and fix clocks. A tag looks like #41, #vpn or INC-41.",
  ),
  ("22:20 #41 responded", "Stops the response clock. So do replied and ack."),
  (
    "23:40 #41 waiting on customer",
    "Pauses the clocks. So does woc, or on hold by itself. Waiting on the ISP doesn't.",
  ),
  ("00:05 #41 customer replied", "Starts them again. So does resumed."),
  ("00:10 #41 on hold until 00:25", "Pauses them until that time, when they start by themselves."),
  (
    "00:30 #41 raised to P1",
    "Changes the targets, and the hours from then on. It keeps the time that's been used.",
  ),
  (
    "01:10 #41 new cable, fixed",
    "Stops the clocks. A status word counts after the tag or a comma, so “not fixed” is safe.",
  ),
  ("03:00 #41 reopened", "Carries the fix clock on from where it stopped."),
  ("06:30 #41 next: call the ISP", "Tells the morning what to do."),
  (
    "Wed 16:05 #40 opened acme P3",
    "A night runs from noon to noon. For an earlier time, add a weekday or a date such as 2027-01-06.",
  ),
  ("02:00 backups are done", "A line with no tag goes at the end of the handover."),
]

pub const customer_examples: List<(Text, Text)> = [
  ("Acme Freight @acme", "A name starts a customer. With no @, its first word is the short name."),
  (
    "hours Mon-Fri 08:00-18:00, Sat 9am-1pm",
    "In this device's time zone, unless the entry has a zone. 24/7 and daily 22:00-06:00 work too.",
  ),
  ("closed 2027-12-27 2027-12-28", "Days with no service, from midnight to midnight."),
  ("P1 respond 15m fix 1h30m", "Targets for one priority, from P1 to P5."),
  ("respond 1h fix 8h", "Targets for any other."),
]

pub const contract_examples: List<(Text, Text)> = [
  (
    "P1 hours 24/7",
    "One priority's own hours. The ordinary ones are still needed, for every other priority and for the minutes before an incident has one.",
  ),
  (
    "P1 closed 2027-12-25",
    "Closed days for a priority that has its own hours. A plain closed is only for the ordinary hours.",
  ),
  (
    "zone Australia/Sydney",
    "Puts all of this customer's hours and closed days in that zone. Give one name with a slash, or UTC, and not EST or +11:00.",
  ),
]

pub view Guide() {
  <div class="guide">
    <h2>"Notes"</h2>
    <dl>
      for (example, meaning) in note_examples key example {
        <dt><Shorthand pieces={read_line(1, example, desk.night, ["acme"]).pieces}/></dt>
        <dd>{meaning}</dd>
      }
    </dl>
    <h2>"Tags"</h2>
    <p>
      "A tag begins with # or INC, or else is a first word of letters and digits with a hyphen, such "
      "as " <b>"TKT-55"</b> ". So “SQL01 rebooted” makes no incident, but “DC-01 rebooted” does."
    </p>
    <h2>"Status words"</h2>
    <p>
      "Every word is ordinary except the tag, its own customer's short name, a priority, “now” and "
      "a status word that counts. A status word that's passed over gets a caution."
    </p>
    <p>
      <b>"Fixed"</b> " and " <b>"resolved"</b>
      " count only when no ordinary word follows in their clause. So write “fixed, restarted it”, "
      "and not “fixed by a restart” or “fixed (restarted it)”. Punctuation that begins a word, as "
      "in “.NET” or “>50%”, ends no clause."
    </p>
    <p>
      <b>"Opened"</b>
      " is passed over after a fix in the same note, so “fixed, opened port 443” is still a fix."
    </p>
    <p>
      <b>"On hold"</b> ", " <b>"paused"</b> " and " <b>"closed"</b>
      " count only as a whole clause, with no ordinary word before them in the note. So “on hold, "
      "site is locked” pauses the clocks, and “called ISP, on hold” doesn't."
    </p>
    <p>
      <b>"Waiting on customer"</b>
      ", cust, client or user doesn't count if the next word in its clause is ordinary, unless it's "
      "to, for, about, until, till, reply, response or approval. So “waiting for customer service at "
      "BT” doesn't pause the clocks. Any word may follow “woc” or the customer's name."
    </p>
    <p>
      <b>"Next:"</b>
      " begins a next step wherever it stands. A tag counts after it, but a status word doesn't."
    </p>
    <h2>"A pause with an end"</h2>
    <p>
      "Any words that pause the clocks may have " <b>"until"</b>
      " and a time straight after them, ending the clause. Write it as 02:00, 2am, 2:30 pm or Mon "
      "08:00. It's the first such time after the note's own, in this device's time zone."
    </p>
    <p>
      "“Customer replied” still ends the pause sooner. A later pause replaces the end with its own, "
      "or with none. Anything else after “until” gets a caution: “woc until morning” pauses with no "
      "end, and “on hold until morning” doesn't pause. “Woc till 02:00” and “woc for logs until "
      "02:00” are cautioned too, and have no end."
    </p>
    <h2>"After a fix"</h2>
    <p>
      "A fixed incident is listed under " <b>"To check"</b>
      " when its latest note, by stated time, has no fix that counts. Its clocks stay stopped, and "
      "it's carried into a new night. Write “reopened” if it's back, and “closed” if not."
    </p>
    <h2>"Whose incident it is"</h2>
    <p>
      "An incident belongs to the first customer that its notes name, by stated time, even one "
      "whose entry has a mistake. Within a note the first customer's @name wins, or else the first "
      "bare name."
    </p>
    <p>
      "To move it, write a note with nothing but its time, the tag, one customer's @name and "
      "perhaps a priority, such as " <b>"23:00 #41 @acme"</b>
      ". The latest such note holds, for all the time used. Any other note with a different "
      "customer's @name gets a caution."
    </p>
    <h2>"Customers"</h2>
    <dl>
      for (example, meaning) in customer_examples key example {
        <dt>{example}</dt>
        <dd>{meaning}</dd>
      }
    </dl>
    <p>
      "A span of hours is a mistake if either time has a one-digit hour without am or pm, unless "
      "the other is written with an hour from 13 to 24. So write " <b>"09:00-17:00"</b> " or "
      <b>"9am-5pm"</b> ", and not 9:00-5:00. A customer with a mistake has no clocks."
    </p>
    <p>
      "Two spans that are given for the same weekday and share a minute are a mistake too. For a "
      "shorter Sunday, write " <b>"Mon-Sat 08:00-18:00, Sun 10:00-14:00"</b> ", and not daily."
    </p>
    <h2>"Hours for a priority, and time zones"</h2>
    <dl>
      for (example, meaning) in contract_examples key example {
        <dt>{example}</dt>
        <dd>{meaning}</dd>
      }
    </dl>
    <p>
      "Each minute is judged by the hours of the priority that the incident had then, from its "
      "note's stated time. A coming deadline assumes that the priority will stay. Overlaps are "
      "a mistake within one priority's hours, but not between different sets."
    </p>
    <p>"Notes, and every time that's shown, stay in this device's time zone."</p>
  </div>
}
