// The club whose ratings the page is showing.
import ./sample

pub live table = sample.table()
