// Sample data for the tests of several modules.
import ./range { Range, Row }

// Makes a row for each word, with the value "v".
pub fn rows_of(keys: Str) -> List<Row> { keys.words().map(key => Row { key, value: "v" }) }

pub fn table_of(keys: Str) -> Range { Range.whole_table(rows_of(keys)) }

// Tests write a script with semicolons between its lines, to keep it short.
pub fn script_of(lines: Str) -> Text { lines.replace(";", "\n") }

// With so few keys, generated steps often meet on one.
pub type Letter = a | b | c | d | e | f
