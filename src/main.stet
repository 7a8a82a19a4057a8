// oddcup COMMAND FILE
//
// Runs a blind triangle test of two teas. Each comparison is kept in a file of its own.
import cli
import io
import ./comparison { Plan, TeaName }
import ./evidence { Limits, Risk, Share }
import ./sheet
import ./store
import ./trays { Lineup, TrayCount }

// Find the Odd Cup runs a blind tasting of two teas.
type Command =
  | new(file: cli.File, Setup)  // prepare the trays, and fix the limits
  | sheet(file: cli.File)       // print the pouring sheet

data Setup {
  tea_a: TeaName = "Usual drying",  // one tea's name
  tea_b: TeaName = "New drying",    // the other's
  trays: TrayCount = 60,            // the most trays to serve
  noticing: Share = 30,             // seek a difference that this % of tasters would notice
  alpha: Risk = 5,                  // the % risk of finding a difference that isn't there
  beta: Risk = 10,                  // the % risk of ruling out one that is
}

Command is cli.Cli

Setup is cli.Cli {
  tea_a as "--tea-a NAME",
  tea_b as "--tea-b NAME",
  noticing as "--noticing PERCENT",
  alpha as "--alpha PERCENT",
  beta as "--beta PERCENT"
}

fn fresh_seed() -> u64 { Random.bytes(8).load_le64(0) }

// This doesn't print the pouring sheet, which could stay in the terminal that tasters will use.
fn prepare(path: Path, setup: Setup) {
  plan = Plan {
    tea_a: setup.tea_a,
    tea_b: setup.tea_b,
    limits: Limits { alpha: setup.alpha, beta: setup.beta, noticing: setup.noticing },
    lineup: Lineup.draw(setup.trays, fresh_seed(), fresh_seed()),
  }

  store.create(path, plan)
  io.write_stdout(
    "{sheet.plan_summary(plan)}\nThe trays are ready. Next, print the pouring sheet.\n"
  )
}

fn run(command: Command) {
  match command {
    :new(file, setup) => prepare(file.path(), setup)
    :sheet(file) => io.write_stdout(sheet.pouring_sheet(store.load(file.path()).plan))
  }
}

fn main() -> u8 {
  command = cli.read<Command>("oddcup") catch e { return cli.report(e) }
  run(command) catch e { return io.report(1, "oddcup: {e}") }
  0
}
