// A deadline's limits as they're worded, and what each means beside the others.
import ./counting { Offset }
import ./limits { Pick, Role }
import ./offer { Flaw }
import ./statements { Timing }
import ./words { Span }

pub data Part { role: Role, timing: Timing, span: Span }

// The first part is an option.
pub data Several { parts: List<Part>, pick: Pick = :earlier, picks_event: Bool = false }

// The limits of a deadline so far. `span` is its phrase.
pub fn of(timing: Timing, span: Span) -> Several {
  if timing is :limited(several) {
    several
  } else {
    Several { parts: [Part { role: :option, timing, span }] }
  }
}

// Why the limits can't be compared.
pub fn Several.flaw(self) -> Flaw? {
  for part in @parts {
    match part.timing {
      :unclear(flaw) => return flaw
      :from_event(:window(_), _) | :from_date(:window(_), _) => return :window_limit
      else => {}
    }
  }

  none
}

pub fn Several.is_choice(self) -> Bool { @parts.count(part => part.role is :option) > 1 }

// What an offset means in a limit that has this role.
pub fn Several.meaning(self, role: Role, offset: Offset) -> Offset {
  if offset is :period(period) and period.count > 0 {
    return if role is :floor and period.direction is :before {
      :at_earliest(period)
    } else {
      offset
    }
  }

  // The rest are an event's own day.
  match role {
    :option if not @is_choice() => offset
    :option => if @pick is :earlier { :by } else { :on_or_after }
    :cap => :by
    :floor => :on_or_after
  }
}

// Whether it's a period, and not a written date or an event's own day.
pub fn is_period(timing: Timing) -> Bool {
  (timing is :from_event(:period(period), _) | :from_date(:period(period), _)) and period.count > 0
}

// The same period, counted from another event's own day or from a written date.
pub fn run_from(period: Timing, start: Timing) -> Timing {
  (:from_event(offset, _) | :from_date(offset, _)) = period else return period
  match start {
    :on(day) => :from_date(offset, day)
    :from_event(_, event) => :from_event(offset, event)
    else => start
  }
}
