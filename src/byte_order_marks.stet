// Takes out the byte order marks that joined files bring with them.
import csv
import ./headers { NamesFound, byte_order_mark, name_in }

// A header that lacks one name counts, so that the refusal can say which.
fn starts_with_header(text: Str) -> Bool {
  var reader = csv.reader(text, ',')
  (reader.next() catch _ { false }) and NamesFound(reader.row.filter_map(name_in)) is not :fewer
}

// The CSV reader skips a byte order mark only at the start of its text. Anywhere else, it takes a
// quote after the mark for broken quoting. And if a file starts with an empty line, its mark can
// land in the last cell of the file before it.
pub fn drop_before_headers(text: Str) -> Text {
  var kept = "", rest = text
  while rest.cut_text(byte_order_mark) is (before, some(after)) {
    kept.add(before)
    is_at_line_break = kept.ends_with("\n") or after.get(0) is some('\r' | '\n')

    // The next file's mark may come straight after this file's header.
    (file, _) = after.trim_prefix(byte_order_mark).cut_text(byte_order_mark)
    if not (is_at_line_break and starts_with_header(file)) { kept.add(byte_order_mark) }
    rest = after
  }

  kept.add(rest)
  kept
}
