// All of a customer's hours. A priority's own take the place of the ordinary ones, closed days too.
import ./hours { Hours }
import ./note { Priority }

pub data Schedule { ordinary: Hours, own: Map<Priority, Hours> = Map() }

// The ordinary hours also serve an incident that has no priority yet.
pub fn Schedule.hours_for(self, priority: Priority?) -> read Hours {
  if priority is some(given) and @own.get(given) is some(hours) { hours } else { @ordinary }
}
