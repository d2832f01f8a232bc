// Prints an SVG picture of a table of 2,000 rows and a bar of icons, each with several foci, and of
// a tracker that lands on an exact row.
import fisheye { Focus, Lens, Slot, Strip, Tracker }
import markup

const rows = 2000
const table_height = 400

fn reading(row: Int) -> F64 {
  0.5 + 0.3 * (F64(row) / 90.0).sin() + 0.15 * (F64(row) / 1.7).sin()
}

// A slot's detail level says how much of a row there's room for.
fn draw_row(slot: Slot) -> Html {
  mean = List.filled_by(slot.count, at => reading(slot.first + at)).sum() / F64(slot.count)
  width = (mean * 110.0).round()
  if slot.detail == 0 {
    return "<rect x='70' y='{slot.start}' width='{width}' height='{slot.size}' fill='#a9bdd1'/>"
  }

  bar: Html =
    "<rect x='70' y='{slot.start}' width='{width}' height='{slot.size - 1}' fill='#3572a5'/>"
  if slot.detail == 1 { return bar }
  "{bar}<text x='8' y='{slot.start + slot.size / 2 + 4}'>Row {slot.first}</text>"
}

fn table_lens() -> Lens { Lens { scale: 1.0, radius: 120.0 } }

fn draw_pointer(pixel: Int) -> Html { "<circle cx='190' cy='{pixel}' r='3' fill='#d33'/>" }

fn draw_panel(title: Str, parts: [Html], left: Int, top: Int) -> Html {
  """
    <g transform='translate({left} {top})'><text y='-10'>{title}</text>
    <rect width='190' height='{table_height}' fill='#f3f5f8'/>{parts}</g>
    """
}

fn draw_table(strip: Strip, title: Str, foci: [Focus], left: Int) -> Html {
  var parts = strip.magnify(foci, table_lens()).slots.map(draw_row)
  for focus in foci {
    if focus is :pointer(pixel) { parts.push(draw_pointer(pixel)) }
  }

  draw_panel(title, parts, left, 30)
}

// The current row is outlined.
fn draw_tracker(tracker: Tracker, event: Str, pixel: Int, left: Int) -> Html {
  row = tracker.current() else panic("it has been moved")
  slot = tracker.layout.slot_of(row) else panic("every row has a slot")
  var parts = tracker.layout.slots.map(draw_row)
  parts.push("<rect y='{slot.start}' width='190' height='{slot.size}' fill='none' stroke='#d33'/>")
  parts.push(draw_pointer(pixel))
  draw_panel("{event}: row {row}", parts, left, 660)
}

fn draw_events(strip: Strip) -> Html {
  var tracker = Tracker.new(strip, table_lens())
  tracker.move_to(200)
  pointed = draw_tracker(tracker, "Point roughly", 200, 15)

  tracker.lock()
  tracker.move_to(235)
  near = draw_tracker(tracker, "Lock, and move", 235, 225)

  tracker.move_to(320)
  far = draw_tracker(tracker, "Move to a bundle", 320, 435)

  tracker.step(3)
  "{pointed}{near}{far}{draw_tracker(tracker, "Step by 3", 320, 645)}"
}

fn draw_icons(strip: Strip, pixel: Int, top: Int) -> Html {
  layout = strip.magnify([:pointer(pixel)], Lens { scale: 1.8, radius: 130.0 })
  icons = layout.slots.map(draw_icon)
  "<g transform='translate(15 {top})'>{icons}<circle cx='{pixel}' cy='5' r='3' fill='#d33'/></g>"
}

fn draw_icon(slot: Slot) -> Html {
  side = slot.size - 2
  color = "hsl({slot.first * 18} 55% 60%)"
  "<rect x='{slot.start + 1}' y='{-side}' width='{side}' height='{side}' rx='7' fill='{color}'/>"
}

fn picture() -> Html {
  // Rows are 20 pixels high when there's room. They get a bar of their own at 4, and a label at 12.
  table = Strip.new(List.filled(rows, 20), table_height, detail_sizes: [4, 12])
  icons = Strip.new(List.filled(20, 41), 820)
  parts = [
    draw_table(table, "At rest", [], 15),
    draw_table(table, "A pointer", [:pointer(200)], 225),
    draw_table(table, "A pointer near the top", [:pointer(12)], 435),
    draw_table(table, "A pointer, and row 1600 selected", [:pointer(110), :item(1600)], 645),
    draw_icons(icons, 430, 520),
    draw_icons(icons, 100, 610),
    draw_events(table),
  ]

  """
    <svg xmlns='http://www.w3.org/2000/svg' width='850' height='1075' font-family='sans-serif' font-size='11'>
    <rect width='850' height='1075' fill='white'/>{parts}</svg>
    """
}

fn main() { Console.print(picture().text()) }
