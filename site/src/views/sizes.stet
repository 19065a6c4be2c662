// Sizes, as the browser's language writes numbers.
import locale

pub fn gigabytes(size: F64) -> Text { "{locale.number(size, max_decimals: 1)} GB" }
