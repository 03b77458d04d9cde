// Reads a line and prints the answer, until the visitor leaves or the input ends.
import cli
import io
import ./commands
import ./prose { Page }
import ./visit { Visit }

// Walk through a ruined temple in any century. Type one command on each line, starting with: help
data Options {}

Options is cli.Cli

fn print(page: Page) {
  if page.lines.is_empty() { return }
  for line in page.lines { Console.print(line) }
  Console.print("")
}

fn main() -> u8 {
  // Once the visit has begun, it ends only if the visitor asks, or there's no more to read.
  claim Visit.new never called
    or last commands.parse returned :quit
    or last io.Reader.read_line returned none
    or io.Reader.read_line failed _

  _ = cli.read<Options>("temple") catch e { return cli.report(e) }
  var visitor = Visit.new(), input = io.stdin()
  print(visitor.welcome())
  loop {
    typed = input.read_line() catch e { return io.report(2, "temple: {e}") }
    line = typed else return 0
    command = commands.parse(line.utf8_lossy())
    print(visitor.answer(command))
    if command == :quit { return 0 }
  }
}
