// Two stray quotes, such as ditto marks, make one valid CSV cell of all the rows between them.
// These are the rules for noticing that, in each place where it can happen.
import unicode

// No name, time or amount has both a line break and a comma.
pub fn are_in_read_cell(written: Str) -> Bool { written.has('\n') and written.has(',') }

// An ignored cell may be a note or an address that spans lines, so it has to look like what lies
// between two ditto marks in one column. The same goes for an ignored column's heading.
pub fn are_in_ignored_cell(written: Str, width: Size) -> Bool {
  edges = [",", "\n", "\r\n"]
  written.has('\n')
    and edges.any(edge => written.starts_with(edge))
    and edges.any(edge => written.ends_with(edge))
    and written.count(",") >= width - 1
}

// Why either kind of cell is refused.
pub fn reason(column: Str) -> Text {
  "{column} runs on into another row, so look for a stray quote"
}

// A line break is kept, so that a heading which stray quotes joined to a row names no column.
pub fn trim_heading(heading: Str) -> Text {
  unicode.trim_where(heading, letter => letter.is_space() and letter != '\n')
}

// How a refusal shows a heading, and a hint to end with. One that ran on may hold most of the file.
pub fn describe_heading(heading: Str) -> (Text, Text) {
  if not are_in_read_cell(heading) { return (heading, "") }
  (unicode.truncate(heading, 60), ", or look for a stray quote")
}
