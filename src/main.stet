// The command line. This is the only module that reads or writes anything.
import cli
import io
import system
import ./nodelist

// Sifts a cluster's job accounting records.
type Command =
  | expand(lists: Lists)         // print each name in some node lists
  | compress(lists: List<Text>)  // merge names or node lists (or standard input's) into one list

type Lists = List<Text> where it.size > 0

Command is cli.Cli

// A mistake in the records or in a node list.
type BadInput { message: Text }

fn names_in(list: Str) -> List<Text> {
  nodelist.expand(list) catch problem {
    fail BadInput { message: "bad node list \"{list}\": {problem.message}" }
  }
}

fn print_lines(lines: [Text]) {
  io.with_stdout(add => for line in lines { add("{line}\n") })
}

fn print_compressed(lists: [Text]) {
  var names = lists.flat_map(list => names_in(list))
  if lists.is_empty() {
    io.each_stdin_line(
      line => for word in line.utf8_lossy().words() { names.append(names_in(word)) }
    )
  }

  if not names.is_empty() { print_lines([nodelist.compress(names)]) }
}

fn run(command: Command) {
  match command {
    :expand(lists) => print_lines(lists.flat_map(list => names_in(list)))
    :compress(lists) => print_compressed(lists)
  }
}

fn complain(message: Str) { Log.line("sifter: {system.unquoted_line(message)}") }

fn main() -> u8 {
  command = cli.read<Command>("sifter") catch e { return cli.report(e) }
  run(command) catch failure {
    match failure {
      BadInput(bad) => {
        complain(bad.message)
        return 1
      }
      io.Error(e) => {
        complain("{e}")
        return 2
      }
    }
  }

  0
}
