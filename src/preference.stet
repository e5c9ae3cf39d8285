// Which cells are best to hide as cover. Changing anything here changes exports.
import ./counts { Counts }

pub type Cost = i128

// The order of preference, from the first choice to the last. Within a tier, smaller counts come
// first.
type Tier = ordinary | total | subtotal | last_resort

pub type Preference { counts: read Counts, total_row_tier: Tier }

// In a table with no subtotals, the Total row is no worse a loss than the rows' totals.
pub fn Preference.new(counts: Counts) -> Preference {
  has_subtotals = counts.sums.subtotal_count() > 0
  Preference { counts, total_row_tier: if has_subtotals { :last_resort } else { :total } }
}

pub fn Preference.is_total_row_last_resort(self) -> Bool { @total_row_tier is :last_resort }

fn Preference.tier(self, row: Size, column: Size) -> Tier {
  if row == @counts.height - 1 { return @total_row_tier }
  if @counts.sums.is_subtotal(row) { return :subtotal }
  if column == @counts.width - 1 { :total } else { :ordinary }
}

// What's lost by hiding a count. Each tier costs more than any route through those before it.
pub fn Preference.cost(self, row: Size, column: Size, count: Int) -> Cost {
  surcharge: Cost = match @tier(row, column) {
    :ordinary => 0
    :total => @counts.grand_total()
    :subtotal => 1 << 80
    :last_resort => 1 << 120
  }

  surcharge + count
}
