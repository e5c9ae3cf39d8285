// The file that's published: the table, any shares, and the definitions of its groups, with blank
// lines between. They're in one file so that a table can't be found beside another's definitions.
import csv
import ./audit
import ./draft { Axis, Draft, PerAxis, Plan, categories, headings }
import ./floors { Floors }
import ./layout { Layout }
import ./published { Published }
import ./shares { share_of }
import ./tally { Tally }

// Excel reads a file as UTF-8 only if it begins with this.
const byte_order_mark = "\u{feff}"

// Only a bug in choosing the hidden cells could cause this.
pub data FailedAudit {}

pub FailedAudit is Shown {
  fn text(self) -> LogLine {
    "a hidden count might be worked out, which is a bug in this program"
  }
}

// `fields` names the columns of the records that the table's rows and columns come from.
pub fn to_csv(
  records: Tally,
  fields: PerAxis<Text>,
  plan: Plan,
  with_shares: Bool = false,
) -> Text {
  claim before table_csv(public, _, _, _) { public.threshold == plan.threshold }

  result = Draft.of(records, plan)
  floors = Floors.of(result.layouts.rows, result.layouts.columns)
  if not audit.passes(result.counts, result.public, floors) { fail FailedAudit {} }

  title = "{fields.rows} by {fields.columns}"
  var parts: List<Text> = [table_csv(result.public, result.layouts, title, count_text)]
  if with_shares {
    parts.push(table_csv(result.public, result.layouts, "{title} (% of row)", share_text))
  }

  parts.push(definitions_csv(records, plan, result.layouts, fields))
  text = parts.join("\r\n")
  if text.is_ascii() { text } else { "{byte_order_mark}{text}" }
}

// Every hidden cell is written the same way, so as not to say which are the small ones.
fn count_text(row: [Int?], column: Size) -> Text {
  if row[column] is some(count) { "{count}" } else { "hidden" }
}

fn share_text(row: [Int?], column: Size) -> Text {
  if share_of(row, column) is some(share) { "{share}" } else { "" }
}

fn table_csv(
  public: Published,
  layouts: PerAxis<Layout>,
  title: Text,
  cell_text: fn([Int?], Size) -> Text,
) -> Text {
  proved require audit.gives_nothing_away(public, Floors.of(layouts.rows, layouts.columns))

  var out = csv.Writer.for_people(',')
  out.write_row([title] + headings(layouts.columns))
  for row, heading in headings(layouts.rows) {
    out.write_cell(heading)
    for column in 0..public.width { out.write_cell(cell_text(public.cells[row], column)) }
    out.end_row()
  }

  out.take_text()
}

// A row for each category in the records, with the heading that it's counted under and the groups
// around it, from the outermost inward.
fn definitions_csv(
  records: Tally,
  plan: Plan,
  layouts: PerAxis<Layout>,
  fields: PerAxis<Text>,
) -> Text {
  var rows = List<List<Text>>()
  var header: List<Text> = ["Field", "Category", "Counted under"]
  var levels = 0
  for axis in Axis.all {
    layout = layouts.on(axis)
    titles = headings(layout)
    names = categories(records, axis)
    for at in List.filled_by(names.size, at => at).sorted_by(at => layout.line_of[at]) {
      branch = plan.trees.on(axis).branch_of(names[at])
      levels = max(levels, branch.size)
      rows.push([fields.on(axis), names[at], titles[layout.line_of[at]]] + branch)
    }
  }

  for level in 1..=levels { header.push("Group level {level}") }

  var out = csv.Writer.for_people(',')
  out.write_row(header)
  for edit row in rows {
    row.grow_to(header.size, "")
    out.write_row(row)
  }

  out.take_text()
}
