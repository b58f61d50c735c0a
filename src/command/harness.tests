// What the tests of the whole command share. They run the real main on a simulated machine.

const reports = embed "reports/"

// Returns what the command should print, from that file in reports/.
pub fn report_named(name: Str) -> Text {
  (_, bytes) = reports.first_where(file => file.0 == "{name}.txt") else panic("no report {name}")
  bytes.utf8() else panic("the report {name} isn't UTF-8")
}
