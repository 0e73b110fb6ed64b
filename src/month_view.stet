// The coming month as a calendar of acceptance days, beside the timeline of the selected one.
import extra/term_ui as ui
import extra/tui { Frame, Key, Run, Style }
import ./app { App }
import ./days { Day }
import ./margin { Status }
import ./month { Outcome, Stretch, Verdict }
import ./offer { EventId, Offer }
import ./office_file
import ./page
import ./review
import ./timeline { Timeline }
import ./wording

const cell_width = 5
const month_label_width = 3
const calendar_width = month_label_width + 7 * cell_width
const steps: List<(Key, Int)> = [(:left, -1), (:right, 1), (:up, -7), (:down, 7)]

table mark_of(outcome: Outcome) -> (Str, tui.Color) {
  :past_closing => ("✗", :red)
  :out_of_order => ("!", :magenta)
  :undated      => ("?", :yellow)
  :fits         => ("✓", :green)
}

pub fn show(edit app: App, selected: Day) {
  // Trying another acceptance day never alters the wording, or the office's rules.
  claim identical(app.offer, old app.offer) and identical(app.office, old app.office)

  today = app.trial.today
  last = month.last_day(today)

  // The panes below would otherwise scroll with the arrows.
  ui.intercept_keys(event => {
    (_, step) = steps.first_where(((key, _)) => event == :key(key, :plain)) else return false
    app.selected_day = (selected + step).clamp(today, last)
    true
  })

  draw_month(app.offer.text(), app.office.text(), today, selected)
  if ui.is_pressed(:enter, help: "use this day") {
    (app.trial.tried, app.selected_day) = (selected, none)
  }

  if app.trial.tried is not none and ui.is_pressed(:char('r'), help: "reset") {
    (app.trial.tried, app.selected_day) = (none, none)
  }

  if ui.is_pressed(:escape, help: "back") or ui.is_pressed(:char('t'), mods: :ctrl) {
    app.selected_day = none
  }
}

fn draw_month(text: Str, office_text: Str, today: Day, selected: Day) {
  office = office_file.read(office_text).office
    else return ui.column(height: :fill, padding: (1, 1), () => ui.text(review.office_mistake))

  offer = wording.read(text, office.aliases).offer
  timelines = month.try_each_day(offer, office, today)
  verdicts = timelines.map(timeline => month.verdict_of(timeline))
  chosen = timelines[selected - today]
  ui.row(height: :fill, () => {
    ui.panel("If accepted on", width: :fixed(calendar_width + 4), gap: 1, padding: (1, 0), () => {
      weeks = (Int(days.weekday(today)) + verdicts.size).ceil_div(7)
      ui.canvas(
        height: :fixed(1 + weeks),
        (edit frame) => draw_calendar(edit frame, today, verdicts, selected),
      )
      ui.scroll("stretches", () => {
        for stretch in month.stretches(today, verdicts) { stretch_summary(offer, stretch) }
      })
    })

    ui.panel(days.full(selected), width: :fill, padding: (1, 0), () => {
      ui.scroll("timeline", () => timeline_rows(offer, chosen))
    })
  })

  years = Set.of(timelines.flat_map(timeline => timeline.years_without_holidays(offer, office)))
  ui.label(" {review.holiday_warning(years.keys().sorted())}", style: Style { color: :yellow })
}

fn draw_calendar(edit frame: Frame, today: Day, verdicts: [Verdict], selected: Day) {
  frame.put(month_label_width, 0, " Mon  Tue  Wed  Thu  Fri  Sat  Sun", Style { dim: true })
  for ahead, verdict in verdicts {
    day = today + ahead
    cell = Int(days.weekday(today)) + ahead
    (column, row) = (month_label_width + cell % 7 * cell_width, 1 + cell / 7)
    if ahead == 0 or cell % 7 == 0 {
      frame.put(0, row, days.format("%b", day), Style { dim: true })
    }

    (mark, color) = mark_of(verdict.outcome())
    frame.put(column, row, " {days.format("%e", day)}{mark} ", Style {
      color,
      reverse: day == selected,
    })
  }
}

fn stretch_summary(offer: Offer, stretch: Stretch) {
  (mark, color) = mark_of(stretch.verdict.outcome())
  end = if stretch.last == stretch.first { "" } else { " to {days.brief(stretch.last)}" }
  ending = if stretch.verdict.outcome() is :fits { ": all fits" } else { "" }
  ui.label("{mark} {days.brief(stretch.first)}{end}{ending}", style: Style { color, bold: true })
  event_list(offer, "past closing", stretch.verdict.past_closing)
  event_list(offer, "out of order", stretch.verdict.out_of_order)
  event_list(offer, "no date", stretch.verdict.undated)
}

fn event_list(offer: Offer, label: Str, events: [EventId]) {
  if events.is_empty() { return }
  ui.column(
    padding: (2, 0),
    () => ui.text("{label}: {events.map(event => offer.events[event].name).join(", ")}"),
  )
}

// The events in the order of their dates, and then those that have none.
fn timeline_rows(offer: Offer, timeline: Timeline) {
  var events = List.filled_by(offer.events.size, event => event)
  events.retain(event => offer.events[event].is_task or not timeline.conflicts[event].is_empty())
  events.sort_by(event => timeline.dates[event] else Int.max_value())
  for event in events {
    conflicts = timeline.conflicts[event]
    (status, date): (Status, Text) = match timeline.dates[event] {
      none => (:undated, "no date")
      some(day) =>
        (if conflicts.is_empty() { :fine } else { :impossible }, days.format("%a %b %e", day))
    }

    style = page.style_of(status)
    runs: List<Run> = [
      Run { text: "{page.mark_of(status)} {date.pad_end(10)}  ", style },
      Run { text: offer.events[event].name },
    ]
    ui.styled_text(runs, wraps: false)
    for conflict in conflicts {
      ui.column(padding: (2, 0), () => {
        ui.text(margin.describe(offer, timeline, event, conflict), style: Style { color: :red })
      })
    }
  }
}
