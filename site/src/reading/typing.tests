import ../rules/wall { TimeOfDay }
import ../rules/zone { Zone }

const first_night = Night { day: 0, zone: Zone.fixed(0) }

test "only a note with no time is given one" {
  bare = each("#7 fixed", "3 disks failed", "#7 2000 users are affected")
  expect with_time(bare, "02:00", first_night) == "02:00 {bare}"
  kept = each("23:00 #7 fixed", "#7 23:00 fixed", "25:10 #7 fixed", "Thu 9:5 #7", "4812 fixed")
  expect with_time(kept, "02:00", first_night) == kept
}

test "a note that's given the present is read at the present, whatever it begins with" (
  minute: TimeOfDay,
) {
  stamp = "{(minute / 60).zero_pad(2)}:{(minute % 60).zero_pad(2)}"
  text = each(
    "#7 fixed",
    "PM approved the change",
    "am on it #7",
    "p.m. run failed",
    "(pm) called",
    "sat on hold",
  )
  expect read_line(1, with_time(text, stamp, first_night), first_night, []).at()
    == first_night.minute_at(minute)
}

fn offered(text: Str) -> List<Text> {
  tags = [Suggestion { text: "INC-48" }, Suggestion { text: "INC-4812" }]
  suggestions(text, tags, [], first_night).map(one => one.text)
}

test "tags are offered first in a note, and status words after the tag" {
  expect offered(each("in", "22:00 #48")) == ["INC-48", "INC-4812"]
  expect offered("INC-48 re") == ["responded", "reopened"]
  expect offered(each("", "inc-48", "INC-48 fixed", "INC-48 logged in", "INC-48 will re"))
    .is_empty()
  expect completed("22:00 #48", Suggestion { text: "INC-48" }) == "22:00 INC-48 "
}
