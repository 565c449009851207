// ribbons BUDGET
import cli
import io
import system
import ./balance
import ./parser
import ./report
import ./scale as scales

// Draws a water budget as splitting and merging ribbons.
data Options {
  budget: cli.File,  // a text file of places, and the volumes that pass between them
}

Options is cli.Cli { budget as "BUDGET" }

fn run(options: Options) {
  budget = parser.parse(io.read(options.budget.path()))
  accounts = balance.accounts(budget)
  largest = accounts.map(account => account.throughput()).max() else panic("a budget has places")
  io.write_stdout(report.text(budget, accounts, scales.choose(largest)))
}

fn report_error(exit_code: u8, message: Str) -> u8 {
  io.report(exit_code, "ribbons: {system.unquoted_line(message)}")
}

fn main() -> u8 {
  options = cli.read<Options>("ribbons") catch e { return cli.report(e) }
  run(options) catch failure {
    return match failure {
      parser.Mistake(mistake) => report_error(1, mistake.message())
      io.Error(error) => report_error(2, "{error}")
    }
  }

  0
}
