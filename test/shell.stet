// Runs statements in a fresh SQLite, which is set up as the README says. Nothing else starts the
// shell.

import exec

pub data Reply { rows: List<Text>, error: Text? = none }

const separator = "--end-of-reply--"

// Returns a reply for each statement, or for a command of the shell's such as .dump. SQLite carries
// on after one that it refuses.
pub fn run_sqlite(statements: [Text]) -> List<Reply> {
  var input = "PRAGMA foreign_keys = ON; PRAGMA recursive_triggers = ON;\n"

  // An error names the line that its statement starts on.
  var line = 2, statement_at = Map<Int, Size>()
  for at, sql in statements {
    statement_at[line] = at
    line += sql.count("\n") + 2

    // The shell drops a CR from the end of each line that it reads, even inside quotes.
    end = if sql.starts_with(".") { "" } else { ";" }
    input.add("{sql.replace("\r\n", "\r\r\n")}{end}\n.print {separator}\n")
  }

  result = exec.run("sqlite3", exec.Start { input_permit: exec.any_input() }, input: input.bytes)
  output = result.unchecked_output.utf8_lossy()
  errors = result.error.utf8_lossy()
  var replies = output.split_text("{separator}\n")
    .map(rows => Reply { rows: rows.lines().map(row => row.text()) })

  _ = replies.pop()
  if replies.size != statements.size { panic("SQLite didn't run each statement: {errors}") }
  for error in errors.lines() {
    // A parse error goes on to quote its statement, in indented lines.
    if error.starts_with("  ") { continue }
    (start, message) = parse_error(error) else panic("SQLite printed: {errors}")
    replies[statement_at.get(start) else panic("SQLite printed: {errors}")].error = message
  }

  replies
}

// Runs the lists one after another in the same SQLite, and returns the replies to each.
pub fn run_in_turn(lists: [List<Text>]) -> List<List<Reply>> {
  replies = run_sqlite(lists.flat_map(list => copy list))
  var grouped = List<List<Reply>>(), start = 0
  for list in lists {
    grouped.push(replies[start..start + list.size])
    start += list.size
  }

  grouped
}

// Reads a line such as "Runtime error near line 7: CHECK constraint failed: ck_t_c (19)".
fn parse_error(line: Str) -> (Int, Str)? {
  (number, message) = (try line.cut_text(" error near line ").1).cut_text(": ")
  (try number.to_int(), (try message).trim_suffix(" (19)"))
}
