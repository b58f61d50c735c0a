// Tells an earlier result from a file that someone may want to keep, by its first line.
import csv

// More than the first line of any result, however it was saved.
pub const opening_bytes = 512

// Whether a file that begins with `opening` has the first line of `fresh`, and nothing more on it.
// Its counts may differ, and a spreadsheet may have saved it again.
pub fn is_result(opening: [u8], fresh: Str) -> Bool {
  wanted = first_line(fresh).trim_prefix("\u{feff}")

  // A spreadsheet may drop the spaces after the report's commas.
  wordings = [without_counts(wanted), without_counts(wanted.replace(", ", ","))]
  decodings(opening)
    .any(text => with_commas(first_line(text)).any(line => wordings.has(without_counts(line))))
}

// Returns the bytes as UTF-8 and as each kind of UTF-16, which spreadsheets call "Unicode text".
fn decodings(bytes: [u8]) -> List<Text> {
  pairs = bytes.chunks(2).list()
  replacement_character: u16 = 0xfffd
  [
    bytes.utf8_lossy(),
    Text.from_utf16(pairs.map(pair => pair.le16(0) else replacement_character)),
    Text.from_utf16(pairs.map(pair => pair.be16(0) else replacement_character)),
  ]
}

const line_breaks = ascii_set("\r\n")

fn first_line(text: Str) -> Str { text[..text.find_in(line_breaks) else text.size] }

// Returns the line's cells with commas between them, for each separator that it can be read with.
fn with_commas(line: Str) -> List<Text> {
  separators: [csv.Separator; 3] = [',', ';', '\t']
  separators.flat_map(separator => {
    rows = csv.rows(line, separator) catch csv.ParseError(_) { [] }
    rows.map(cells => cells.join(","))
  })
}

// Puts 0 in place of each count.
fn without_counts(line: Str) -> List<u8> {
  line.bytes.chunks_by(byte => byte.is_digit() or byte == ',').flat_map(piece => {
    digits = piece.trim_chars(",")
    if is_count(digits) { piece.replace(digits, "0") } else { copy piece }
  })
}

// Whether it's a number as the report writes one, such as 4,975.
fn is_count(digits: [u8]) -> Bool {
  digits.replace(",", "").to_int() is some(count) and count.with_commas().bytes == digits
}
