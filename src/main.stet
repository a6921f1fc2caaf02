// Runs the simulated computers until each has every table, and then prints the first one's copy.
import cli
import io
import system
import ./board { BoardSize, Rules }
import ./bulletin { NodeCount }
import ./cluster { Cluster, Conditions }
import ./events
import ./listing
import ./material { Table }
import ./network { Delay, Links, Percent }
import ./plan { PieceCount, Plan, SliceCount }

// Every computer keeps track of every slice. This limits the total, over all the computers.
const max_tracked_slices = 1_000_000

type PositionLimit = Int where it >= 1

// A job that's over a limit does no work, as its computers are never made.
claim before Cluster.new(plan, conditions) {
  conditions.nodes * plan.slices_per_table * plan.tables.size <= 1_000_000
    and any cli.read<Options>(_, _, _, _, _) returned options {
      plan.position_count() <= options.max_positions
    }
}

// Solves draughts endgames on simulated computers, and prints each position's result and best move.
data Options {
  rules: Rules = :simple,  // the game, where international has men and flying kings
  size: BoardSize = 6,     // the squares along each side of the board
  pieces: PieceCount = 3,  // the most pieces on the board, counting both sides
  nodes: NodeCount = 4,    // how many computers share the work
  slices: SliceCount = 8,  // how many slices each table is cut into
  seed: Int = 1,           // chooses when the faults strike
  loss: Percent = 10,      // the percentage of messages that are lost
  repeats: Percent = 10,   // the percentage of the others that arrive twice
  max_delay: Delay = 4,    // the most ticks that a message takes, unless it's a repeat
  crashes: Percent = 1,    // the percentage of its ticks in which a computer crashes
  handovers: Percent = 2,  // the percentage in which it hands a slice to another
  summary: Bool,           // print a line for each table, and not for each position
  verbose: Bool,           // tell of each start, crash and handover on standard error

  // print only these tables, as in 1v1,2v2 or KvK,KKvK, and solve only what they need
  tables: List<cli.AnyText>,

  // refuse a job that has more positions than this
  max_positions: PositionLimit = 100_000_000,
}

Options is cli.Cli {
  rules as "--rules", tables as "--tables NAMES", verbose as "-v --verbose"
}

fn Options.conditions(self) -> Conditions {
  links = Links { loss: @loss, repeats: @repeats, max_delay: @max_delay }
  Conditions { nodes: @nodes, seed: @seed, links, crashes: @crashes, handovers: @handovers }
}

fn Options.tables_to_print(self, whole: Plan) -> List<Table> {
  if @tables.is_empty() { return whole.tables }
  names = @tables.map(list => list.text()).join(",")
  whole.tables_named(names.split(',').list())
}

// Says why the job is too large to run, if it is.
fn Options.refusal(self, plan: Plan) -> Text? {
  claim (result is none)
    == (plan.position_count() <= @max_positions
      and @nodes * plan.slices_per_table * plan.tables.size <= 1_000_000)

  positions = plan.position_count()
  if positions > @max_positions {
    limit = @max_positions.with_commas()
    return "the job has {positions.with_commas()} positions, and --max-positions is {limit}"
  }

  tracked = @nodes * plan.slice_count()
  if tracked > max_tracked_slices {
    product = "--nodes times --slices times the number of tables is {tracked.with_commas()}"
    return "{product}, and the limit is {max_tracked_slices.with_commas()}"
  }

  none
}

fn run_aloud(edit cluster: Cluster) {
  var seen = copy cluster.machines
  while not cluster.is_done() {
    cluster.tick()
    for id, machine in cluster.machines {
      for event in events.since(cluster.job.plan, edit seen[id], machine) {
        io.print_error("tick {cluster.now}: node {id} {event}")
      }
    }
  }
}

fn describe_run(cluster: Cluster) -> Text {
  traffic = cluster.network.traffic
  faults = "{traffic.lost.with_commas()} lost, {traffic.repeated.with_commas()} repeated"
  messages = "{traffic.sent.with_noun("message")} ({faults})"
  crashes = cluster.crash_count.with_noun("crash", "crashes")
  handovers = cluster.handover_count().with_noun("handover")
  "{cluster.now.with_noun("tick")}, {messages}, {crashes}, {handovers}"
}

fn report_lost_output(e: io.Error) -> u8 { io.report(1, "draughts: the output is incomplete: {e}") }

// std/cli would print this without telling us if it was lost.
fn print_help(lines: [LogLine]) -> u8 {
  io.with_stdout(write => for line in lines { write("{line}\n") }) catch e {
    return report_lost_output(e)
  }

  0
}

fn main() -> u8 {
  options = cli.read<Options>("draughts", prints_help: false) catch e {
    return if e.reason is :help { print_help(e.help) } else { cli.report(e) }
  }

  whole = Plan(options.size, options.pieces, options.slices, options.rules)
  wanted = options.tables_to_print(whole) catch unknown {
    game = "--rules {options.rules.name} --pieces {options.pieces}"
    reason = "--tables names \"{unknown.name}\", but {game} has no such table"
    return io.report(2, "draughts: {system.unquoted_line(reason)}")
  }

  plan = whole.narrowed_to(wanted)
  if options.refusal(plan) is some(reason) {
    return io.report(2, "draughts: {system.unquoted_line(reason)}")
  }

  var cluster = Cluster(plan, options.conditions())
  if options.verbose {
    run_aloud(edit cluster)
  } else {
    while not cluster.is_done() { cluster.tick() }
  }

  library = cluster.machines[0].disk.library
  if listing.find_mistake(plan, library) is some(position) {
    panic("the tables are wrong at {listing.position_text(plan.board, position)}")
  }

  io.with_stdout(write => {
    if options.summary {
      listing.write_summary(plan, library, wanted, write)
    } else {
      listing.write_positions(plan, library, wanted, write)
    }
  }) catch e {
    return report_lost_output(e)
  }

  io.print_error(describe_run(cluster))
  0
}
