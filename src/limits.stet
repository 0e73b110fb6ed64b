// A deadline that has several limits, and which of them gives its date.
import ./counting { Offset }
import ./days { Day }
import ./offer { EventId }

// A written date, a period or an event's own day.
pub type Basis = on(Day) | counted(offset: Offset, from: EventId)

// One option is picked. The task is then no earlier than a floor, and no later than a cap.
pub type Role = option | floor | cap
pub data Limit { role: Role, basis: Basis }

pub type Pick = earlier | later

pub data Limits {
  list: List<Limit>,  // In the order of the wording.
  pick: Pick = :earlier,
  // The options are one period from each of several events, and it's an event that's picked.
  picks_event: Bool = false,
} where list.size > 0 and list[0].role is :option

// A limit's own date, and the date by which it's compared with others of its role.
pub data Dated { day: Day, rank: Day }

// `picked` and `governing` are positions among the limits. `day` is the governing one's date.
pub data Ruling { day: Day, picked: Size, governing: Size, floor: Day?, cap: Day? }

// `dated` has an item for each limit.
pub fn Limits.ruling(self, dated: [Dated]) -> Ruling {
  require dated.size == @list.size

  picked = @best(:option, @pick, dated.map(limit => limit.rank)) else panic("there's an option")
  days = dated.map(limit => limit.day)
  (floor, cap) = (@best(:floor, :later, days), @best(:cap, :earlier, days))
  var governing = picked
  if floor is some(at) and days[governing] < days[at] { governing = at }
  if cap is some(at) and days[governing] > days[at] { governing = at }
  if governing != picked and (floor, cap) is (some(low), some(high)) and days[low] == days[high] {
    governing = min(low, high)
  }

  Ruling {
    day: days[governing],
    picked,
    governing,
    floor: floor.map(at => days[at]),
    cap: cap.map(at => days[at]),
  }
}

// The position of the earliest or the latest limit that has this role. On a tie, it's the first.
fn Limits.best(self, role: Role, pick: Pick, days: [Day]) -> Size? {
  require days.size == @list.size

  var best: Size? = none
  for at, limit in @list {
    if limit.role != role { continue }
    leader = best else at
    is_better = if pick is :earlier { days[at] < days[leader] } else { days[at] > days[leader] }
    best = if is_better { at } else { leader }
  }

  best
}
