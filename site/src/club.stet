// The club whose ratings the page is showing.
import ./growing
import ./sample

pub live table = sample.table()
pub live member_tree = growing.grow(@table)
