// notices FILE
//
// Reads the office's file of public bodies, and then answers the clerk a line at a time.
must be proved

import cli
import io
import system
import ./bodies { Body }
import ./dialog { Question, Reply }
import ./office_file
import ./wording

// Gives the last day on which a public body's meeting notice can be posted.
data Options {
  file: cli.File,  // the bodies, with their notice rules, holidays and meetings
}

Options is cli.Cli { file as "FILE" }

// What's printed for one typed line: the reply's lines, and then the next question.
spec fn printed_for(bodies: [Body], answered: Reply??) -> [u8] {
  some(some(reply)) = answered else return []
  reply.lines.flat_map(line => line.bytes + "\n") + wording.prompt(bodies, reply.next) + "\n"
}

// All that the conversation has to have printed so far.
spec fn transcript(bodies: [Body]) -> [u8] {
  wording.prompt(bodies, :search)
    + "\n"
    + Question.answer.calls.flat_map(call => printed_for(bodies, call.result))
}

fn converse(bodies: [Body]) {
  // Each line is taken as it was typed, as the answer to the question that the last reply asked.
  claim before Question.answer(asked, about, line) {
    identical(about, bodies)
      and (last io.Reader.read_line returned some(typed) and line == typed.utf8_lossy())
      and if Question.answer called {
        last Question.answer returned some(reply) and asked == reply.next
      } else {
        asked == :search
      }
  }

  // Every reply is printed whole and in order, and nothing else is.
  claim if succeeds { io.printed() == transcript(bodies) }

  var input = io.stdin(), question = Question.search
  loop {
    invariant if Question.answer called {
      last Question.answer returned some(reply) and question == reply.next
    } else {
      question == :search
    }

    invariant io.printed() is some(out)
      and out + wording.prompt(bodies, question) + "\n" == transcript(bodies)

    Console.print(question.prompt(bodies))
    typed = input.read_line() else return
    reply = question.answer(bodies, typed.utf8_lossy()) else return
    spec above = io.printed() else []
    for at, line in reply.lines {
      invariant io.printed() == above + reply.lines[..at].flat_map(each => each.bytes + "\n")

      Console.print(line)
    }

    question = reply.next
  }
}

fn refuse(message: Str) -> u8 { io.report(2, "notices: {system.unquoted_line(message)}") }

fn main() -> u8 {
  // Answers come only from a file that was read whole, with no mistake.
  claim before converse(offered) {
    any io.read(_, _) returned contents {
      any office_file.parse(parsed) returned found {
        parsed == contents and identical(offered, found)
      }
    }
  }

  claim never uses Stdout except [converse, cli.read, cli.report]

  options = cli.read<Options>("notices") catch e { return cli.report(e) }
  contents = io.read(options.file.path()) catch e { return refuse("{e}") }
  bodies = office_file.parse(contents) catch mistake {
    return refuse("line {mistake.line_number}: {mistake.problem.message}")
  }

  if bodies.is_empty() { return refuse("the file has no bodies") }

  converse(bodies) catch e { return refuse("{e}") }
  0
}
