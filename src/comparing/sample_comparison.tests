// Makes the comparisons that the tests start from.
pub module

import decoding/images { Images }
import symbols/table_file
import ./comparison { Comparison, compare }

pub fn compared(table_text: Str, images: Images) -> Comparison {
  compare(table_file.parse(table_text), images) catch e { panic("the sample was refused: {e}") }
}
