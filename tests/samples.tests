// Texts and dumps that the tests in several files use.

// Its length should be 2.
pub const stale_literal = `'s:1:"ab";'`

pub fn stale_row(table: Str = "t", ending: Str = ";") -> Text {
  "INSERT INTO {table} VALUES (1,{stale_literal}){ending}"
}

// `log` has an unrepairable value, a stale one and a valid one, and `opt` has a stale one.
pub const log_and_opt = "INSERT INTO `log` VALUES "
  + `(1,'a:1:{i:0;s:5:"he'),(2,'s:1:"ab";'),(3,'s:2:"ab";');`
  + "\n"
  + stale_row("`opt`")

// This is what replacing http://shop.staging.agency.example by https://shop.example left. The first
// entry's stale length fits an ending in the second, so it could swallow half of that.
pub const ambiguous_setting = `a:2:{i:0;s:118:"a:2:{s:4:"home";s:34:"https://shop.example";`
  + `s:4:"logo";s:40:"https://shop.example/a.png";}";`
  + `i:1;s:33:"a:2:{i:0;s:2:"on";i:1;s:3:"off";}";}`
