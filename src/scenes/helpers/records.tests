// Reads and changes the record behind the program's back.
import io
import server/scenarios { main_host, read_file, write_file }

pub const record_file = "yard/record.jsonl"

pub fn record_if_any() -> Text? { read_file(record_file) }
pub fn saved_record() -> Text { record_if_any() else panic("there's no record") }
pub fn saved_lines() -> List<Text> { saved_record().lines().map(line => copy line) }
pub fn saved_slot_count() -> Int { record_if_any()?.count(`{"type":"slot"`) else 0 }
pub fn write_record(text: Str) { write_file(record_file, text) }

// Adds to the record as `cat >>` does.
pub fn append_to_record(text: Str) {
  main_host().run_function(() => io.open_to_write(record_file).add(text) catch e { panic("{e}") })
}
