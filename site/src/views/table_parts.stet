// What the page's tables have in common.
import extra/data_table { Column }
import ../rules/span

// There's at most one range or cut for each second, so this many fit on one page.
pub const every_row = span.last_second

// A heading never sorts its table. Ranges in the recording's order, for one, show that none is
// missing.
pub fn column(field: Str, label: Str) -> Column { data_table.column(field, label, sortable: false) }
