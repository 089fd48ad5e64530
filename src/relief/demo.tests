// The demo's two files, for tests to start from.
import json
import ./household { Household }
import ./report
import ./screening
import ./tables { Tables }

pub const demo_tables: [u8] = embed "../../demo/procedures.json"
pub const demo_household: [u8] = embed "../../demo/household.json"

// Where the demo lists them
pub const bankruptcy = 1
pub const income_tax = 2

// Returns the report on the demo, once it has been changed.
pub fn report_after(change: fn(edit Household, edit Tables)) -> Text {
  var household = json.decode_strict<Household>(demo_household)
  var tables = json.decode_strict<Tables>(demo_tables)
  change(edit household, edit tables)
  report.text(screening.screen(household, tables))
}
