// notices FILE
//
// Reads the office's file of public bodies, and then answers the clerk a line at a time.
must be proved

import cli
import io
import system
import ./bodies { Body }
import ./dialog { Question }
import ./office_file

// Gives the last day on which a public body's meeting notice can be posted.
data Options {
  file: cli.File,  // the bodies, with their notice rules, holidays and meetings
}

Options is cli.Cli { file as "FILE" }

fn converse(bodies: [Body]) {
  var input = io.stdin(), question = Question.search
  loop {
    Console.print(question.prompt(bodies))
    typed = input.read_line() else return
    reply = question.answer(bodies, typed.utf8_lossy()) else return
    for line in reply.lines { Console.print(line) }
    question = reply.next
  }
}

fn refuse(message: Str) -> u8 { io.report(2, "notices: {system.unquoted_line(message)}") }

fn main() -> u8 {
  options = cli.read<Options>("notices") catch e { return cli.report(e) }
  contents = io.read(options.file.path()) catch e { return refuse("{e}") }
  bodies = office_file.parse(contents) catch mistake {
    return refuse("line {mistake.line_number}: {mistake.problem.message}")
  }

  if bodies.is_empty() { return refuse("the file has no bodies") }

  converse(bodies) catch e { return refuse("{e}") }
  0
}
