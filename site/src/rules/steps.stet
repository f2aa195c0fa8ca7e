// A value that changes at certain minutes and holds still between them, such as an incident's
// phase or a time zone's offset.

// Minutes that have really passed since 1970 began, whatever the wall clock has done meanwhile.
pub type Minute = Int

pub data Step<T> { at: Minute, value: T }

// The changes are listed in the order that they happen.
pub data Steps<T> { first: T, changes: List<Step<T>> = [] }

// The value during a minute. Of several changes in that minute, the last one holds.
pub fn Steps.at<T: Copy>(self, minute: Minute) -> T {
  claim if every step in @changes { minute < step.at } { identical(result, @first) }
  claim every i, step in @changes {
    if step.at <= minute and every later in @changes[i + 1..] { minute < later.at } {
      identical(result, step.value)
    }
  }

  @changes.last_where(step => step.at <= minute)?.value else @first
}

// The first change after `minute`, or `limit` if that's sooner.
pub fn Steps.next_change<T: Copy>(self, minute: Minute, limit: Minute) -> Minute {
  require minute < limit
  claim minute < result <= limit
  claim every step in @changes { step.at <= minute or step.at >= result }

  var end = limit
  for step in @changes {
    if minute < step.at < end { end = step.at }
  }

  end
}

test "a change holds from its own minute, and the last of a tie wins" {
  changes: List<Step<Int>> = [Step { at: 10, value: 1 }, Step { at: 10, value: 2 }]
  steps = Steps { first: 0, changes }
  expect (steps.at(9), steps.at(10)) == (0, 2)
  expect (steps.next_change(9, 99), steps.next_change(10, 99)) == (10, 99)
}
