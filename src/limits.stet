// A deadline that has several limits, and which of them gives its date.
import ./counting { Offset }
import ./days { Day }
import ./offer { EventId }

// A written date, a period or an event's own day.
pub type Basis = on(Day) | counted(offset: Offset, from: EventId)

// One option is picked. The task is then no earlier than a floor, and no later than a cap.
pub type Role = option | floor | cap
pub data Limit { role: Role, basis: Basis }

pub type Pick = earlier | later

pub data Limits {
  list: List<Limit>,  // In the order of the wording.
  pick: Pick = :earlier,
  // The options are one period from each of several events, and it's an event that's picked.
  picks_event: Bool = false,
} where list.size > 0 and list[0].role is :option

// A limit's own date, and the date by which it's compared with others of its role.
pub data Dated { day: Day, rank: Day }

// `picked` and `governing` are positions among the limits. `day` is the governing one's date.
pub data Ruling { day: Day, picked: Size, governing: Size, floor: Day?, cap: Day? }

// `dated` has an item for each limit.
pub fn Limits.ruling(self, dated: [Dated]) -> Ruling {
  require dated.size == @list.size
  claim is_ruling(self, dated, result)

  picked = @best(:option, @pick, dated.map(limit => limit.rank)) else panic("there's an option")
  days = dated.map(limit => limit.day)
  (floor, cap) = (@best(:floor, :later, days), @best(:cap, :earlier, days))
  var governing = picked
  if floor is some(at) and days[governing] < days[at] { governing = at }
  if cap is some(at) and days[governing] > days[at] { governing = at }
  if governing != picked and (floor, cap) is (some(low), some(high)) and days[low] == days[high] {
    governing = min(low, high)
  }

  Ruling {
    day: days[governing],
    picked,
    governing,
    floor: floor.map(at => days[at]),
    cap: cap.map(at => days[at]),
  }
}

// The position of the earliest or the latest limit that has this role. On a tie, it's the first.
fn Limits.best(self, role: Role, pick: Pick, days: [Day]) -> Size? {
  require days.size == @list.size
  claim is_best_among(self, role, pick, days, @list.size, result)

  var best: Size? = none
  for at, limit in @list {
    if limit.role != role { continue }
    leader = best else at
    is_better = if pick is :earlier { days[at] < days[leader] } else { days[at] > days[leader] }
    best = if is_better { at } else { leader }
  }

  best
}

// The rest says what the wording means, for the claims above. It calls none of the code.

pub spec fn is_ruling(limits: Limits, dated: [Dated], ruling: Ruling) -> Bool {
  (size, picked, governing) = (limits.list.size, ruling.picked, ruling.governing)
  if dated.size != size or picked >= size or governing >= size { return false }
  chosen = dated[picked].day
  raised = if ruling.floor is some(floor) { max(chosen, floor) } else { chosen }
  is_in_bounds = raised == chosen and ruling.day == chosen

  is_picked(limits, dated, picked)
    and is_tightest(limits, dated, :floor, ruling.floor)
    and is_tightest(limits, dated, :cap, ruling.cap)
    and ruling.day == if ruling.cap is some(cap) { min(raised, cap) } else { raised }
    and dated[governing].day == ruling.day
    and if is_in_bounds { governing == picked } else { is_first_bound(limits, dated, ruling) }
}

// It's the earliest or the latest option, and on a tie the first written.
spec fn is_picked(limits: Limits, dated: [Dated], picked: Int) -> Bool {
  limits.list[picked].role is :option and every at, limit in limits.list {
    lead = dated[at].rank - dated[picked].rank
    gap = if limits.pick is :earlier { lead } else { -lead }
    limit.role is not :option or gap > 0 or gap == 0 and at >= picked
  }
}

// It's the date of the latest floor or the earliest cap, if there is one.
spec fn is_tightest(limits: Limits, dated: [Dated], role: Role, tightest: Day?) -> Bool {
  day = tightest else return every limit in limits.list { limit.role != role }
  (any at, limit in limits.list { limit.role == role and dated[at].day == day })
    and every at, limit in limits.list {
      limit.role != role or if role is :cap { day <= dated[at].day } else { day >= dated[at].day }
    }
}

// A floor or a cap governs. It's a cap if the floor is later, and else the first on that day.
spec fn is_first_bound(limits: Limits, dated: [Dated], ruling: Ruling) -> Bool {
  role = limits.list[ruling.governing].role
  if ruling.floor is some(floor) and floor > ruling.day { return role is :cap }
  role is not :option and every at in 0..ruling.governing {
    limits.list[at].role is :option or dated[at].day != ruling.day
  }
}

spec fn is_best_among(
  limits: Limits,
  role: Role,
  pick: Pick,
  days: [Day],
  count: Int,
  best: Size?,
) -> Bool {
  leader = best else return every at in 0..count { limits.list[at].role != role }
  leader < count and limits.list[leader].role == role and every at in 0..count {
    gap = if pick is :earlier { days[at] - days[leader] } else { days[leader] - days[at] }
    limits.list[at].role != role or gap > 0 or gap == 0 and at >= leader
  }
}
