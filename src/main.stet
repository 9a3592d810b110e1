// The command that drives the store.
import cli
import json
import ./samples

// Stores yacht crew profiles, and searches them one job at a time.
type Command =
  | generate(count: Size, Generate)  // print made-up profiles, one on each line

data Generate {
  seed: Int = 1,  // another seed gives other profiles for the same ids
}

Command is cli.Cli

fn run(command: Command) {
  match command {
    :generate(count, options) => for number in 0..count {
      Console.print(json.encode(samples.make_up(options.seed, number + 1)))
    }
  }
}

fn main() -> u8 {
  command = cli.read<Command>("crew") catch e { return cli.report(e) }
  run(command)
  0
}
