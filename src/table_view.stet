// Draws the table a page at a time, with its headings and its totals always in view.
import unicode
import extra/tui { Frame, Run, Style }
import ./draft { PerAxis }
import ./published { is_small }
import ./sheet { Sheet }

pub const small_style = Style { color: :red, bold: true }
pub const covering_style = Style { color: :yellow }
pub const muted = Style { dim: true }

const heading_rows = 2
const max_row_heading_width = 24
const max_column_heading_width = 11

// `selected` has the positions of the lines to highlight, and the page is the one with the first of
// each, unless the rows end with a subtotal. With `is_peeking`, hidden counts are shown in
// brackets.
pub fn draw(edit frame: Frame, sheet: Sheet, selected: PerAxis<List<Size>>, is_peeking: Bool) {
  widest = sheet.headings.rows.map(heading => tui.display_width(heading)).max() else 0
  label_width = min(widest, min(max_row_heading_width, frame.columns / 3))
  widths = List.filled_by(sheet.draft.counts.width, column => column_width(sheet, column))
  columns = page(widths, frame.columns - label_width, selected.columns.first() else 0)
  heights = List.filled(sheet.draft.counts.height, 1)
  rows = page(heights, frame.rows - heading_rows - 1, row_to_show(sheet, selected.rows))

  frame.put(0, heading_rows, "─".repeat(frame.columns), muted)
  note = page_note("rows", rows) + page_note("columns", columns)
  frame.put(frame.columns - tui.display_width(note), heading_rows, note, muted)
  for y, row in rows {
    heading = unicode.truncate(sheet.headings.rows[row], label_width)
    style = in_row(sheet, row, heading_style(selected.rows.has(row)))
    frame.put(0, heading_rows + 1 + y, heading, style)
  }

  var right = label_width
  for column in columns {
    right += widths[column]
    if right > frame.columns { break }  // Part of a number would read as another number.

    for y, text in split_heading(sheet.headings.columns[column], widths[column] - 1) {
      put_before(edit frame, right, y, Run {
        text,
        style: heading_style(selected.columns.has(column)),
      })
    }

    for y, row in rows {
      var run = cell(sheet, row, column, is_peeking)
      run.style = in_row(sheet, row, run.style)
      put_before(edit frame, right, heading_rows + 1 + y, run)
    }
  }
}

// A page may have nothing but subtotals, and then selecting their groups is the only way to it.
fn row_to_show(sheet: Sheet, selected: [Size]) -> Int {
  if selected.last() is some(last) and sheet.draft.counts.sums.is_subtotal(last) { return last }
  selected.first() else 0
}

// A subtotal stands out even without color, and keeps any color that means something.
fn in_row(sheet: Sheet, row: Int, style: Style) -> Style {
  if not sheet.draft.counts.sums.is_subtotal(row) { return style }
  color: tui.Color = if style.color is :usual { :magenta } else { style.color }
  Style { ..style, color, bold: true, italic: true, dim: false }
}

fn put_before(edit frame: Frame, right: Int, y: Int, run: Run) {
  frame.put(right - tui.display_width(run.text), y, run.text, run.style)
}

fn heading_style(is_selected: Bool) -> Style {
  if is_selected {
    Style { color: :cyan, bold: true, underline: true }
  } else {
    Style { bold: true }
  }
}

fn cell(sheet: Sheet, row: Int, column: Int, is_peeking: Bool) -> Run {
  if sheet.draft.public.cells[row][column] is some(shown) {
    return Run { text: "{shown}", style: Style { dim: shown == 0 } }
  }

  count = sheet.draft.counts.cells[row][column]
  if is_small(count, sheet.plan.threshold) {
    Run {
      text: if is_peeking { "({count})" } else { "<{sheet.plan.threshold}" },
      style: small_style,
    }
  } else {
    Run { text: if is_peeking { "[{count}]" } else { "×" }, style: covering_style }
  }
}

// This includes the gap before the column, and room for brackets, so that peeking moves nothing.
fn column_width(sheet: Sheet, column: Int) -> Int {
  total = sheet.draft.counts.cells[sheet.draft.counts.height - 1][column]
  for_numbers = "[{max(total, sheet.plan.threshold)}]".size
  [top, bottom] = split_heading(sheet.headings.columns[column], max_column_heading_width)
  1 + max(for_numbers, max(tui.display_width(top), tui.display_width(bottom)))
}

// Breaks a heading at the space that makes it narrowest, and shortens what still doesn't fit.
fn split_heading(heading: Str, width: Int) -> [Text; 2] {
  var splits: List<(Str, Str)> = [("", heading)]
  for at, byte in heading.bytes {
    if byte == ' ' { splits.push((heading[..at], heading[at + 1..])) }
  }

  (top, bottom) = splits.min_by(((first, second)) => max(first.size, second.size))
    else panic("the list starts with one")
  [unicode.truncate(top, width), unicode.truncate(bottom, width)]
}

// Cuts lines of these sizes into pages that fit `room`, and returns the positions on the page that
// has `wanted`. The last line is the totals, which end every page.
fn page(sizes: [Int], room: Int, wanted: Int) -> List<Int> {
  totals = sizes.size - 1
  var shown = List<Int>(), used = sizes[totals]
  for at, size in sizes[..totals] {
    if used + size > room {
      if at > wanted { break }
      shown.clear()
      used = sizes[totals]
    }

    shown.push(at)
    used += size
  }

  shown + [totals]
}

fn page_note(noun: Str, shown: [Int]) -> Text {
  count = shown[shown.size - 1]
  if shown.size > count {
    ""
  } else {
    " {noun} {shown[0] + 1}-{shown[shown.size - 2] + 1} of {count}"
  }
}
