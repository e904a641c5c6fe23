// How text from the two files is shown in the report, a trace and the worklist.
import printf
import unicode

// A spreadsheet's cell may hold line breaks, or anything else that would upset a terminal.
pub fn one_line(cell: Str) -> Text { printf.replace_control_chars(unicode.words(cell).join(" ")) }
