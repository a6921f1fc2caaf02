// These tests run the real main on a simulated machine.
import server/scenarios { CommandResult, run_command }
import ./common { Common, number, read_setup, read_squares }
import ./expected { grid_for }
import ./model { Grid, Setup }

const listing_heading = "white\tblack\tresult\tplies\tmove\ttakes\n"
const summary_heading = "table\tpositions\twins\tlosses\tdraws\tlongest\n"

fn with_tool(scene: fn()) { scenarios.run(main, autostart: false, scene) }

// Expects exit code 2, no output, and one line on standard error that has each of these words.
fn expect_refused(options: Str, mentions: [Str]) {
  run = run_command(options)
  expect run.exit_code == 2 and run.stdout == "" and run.stderr.lines().size == 1
  words = run.stderr.words().map(word => word.trim_chars(ascii_set(",.;:()")))
  for mention in mentions { expect words.has(mention) }
}

// The listing and the summary.

// Plays a move as it's printed, and returns what the opponent faces.
fn play(grid: Grid, setup: Setup, move: Str, takes: Str) -> Setup {
  (from, some(to)) = move.cut(if takes == "-" { '-' } else { 'x' }) else panic("not a move: {move}")
  expect setup.mover.has(number(from) - 1)
  expect read_squares(takes).all(square => setup.waiter.has(square))
  grid.play(setup, number(from) - 1, number(to) - 1, read_squares(takes))
}

test "each position is printed once, with the model's result and a legal move that keeps it"
    with scenarios {
  set_time_limit(120s)
  (rules, size, pieces) = each(
    (Rules.simple, 4, 8),
    (Rules.simple, 5, 3),
    (Rules.international, 4, 4),
    (Rules.international, 6, 3),
  )
  grid = grid_for(size, rules)
  lengths = grid.solve(pieces)
  with_tool(() => {
    run = run_command("--rules {rules.name} --size {size} --pieces {pieces} --slices 2")
    lines = run.stdout.lines()
    expect run.exit_code == 0 and run.stdout.starts_with(listing_heading)
    var printed = Set<Setup>()
    for line in lines[1..] {
      [white, black, result, plies, move, takes] = line.split('\t').list() else panic("{line}")
      setup = read_setup(rules, white, black)
      printed.add(setup)
      length = lengths.get(setup)
      expect "{result} {plies}" == match length {
        none => "draw -"
        some(n) => if n % 2 == 1 { "win {n}" } else { "loss {n}" }
      }

      if grid.successors(setup).is_empty() {
        expect move == "-" and takes == "-"
      } else {
        next = play(grid, setup, move, takes)
        expect grid.successors(setup).has(next)
        expect lengths.get(next) == length.map(n => n - 1)
      }
    }

    expect printed == Set.of(grid.setups(pieces)) and lines.size == printed.size + 1
  })
}

test "the summary counts the positions as the model does" with scenarios {
  size = each(5, 6)  // Only the larger has draws.
  grid = Grid(size)
  lengths = grid.solve(3)
  var expected: Text = summary_heading
  for (name, pieces) in [("1v1", 2), ("2v1", 3)] {
    setups = grid.setups(3).filter(setup => setup.mover.size + setup.waiter.size == pieces)
    decided = setups.filter_map(setup => lengths.get(setup))
    wins = decided.count(length => length % 2 == 1)
    expected.add("{name}\t{setups.size}\t{wins}\t{decided.size - wins}\t")
    expected.add("{setups.size - decided.size}\t{decided.max() else 0}\n")
  }

  with_tool(() => {
    expect run_command("--size {size} --summary").stdout == expected
  })
}

test "the smallest summaries are the owner's, and the game is simple unless it's chosen"
    with scenarios {
  with_tool(() => {
    job = "--size 4 --pieces 2 --summary"
    simple = run_command("--rules simple {job}")
    expect simple.stdout == "{summary_heading}1v1\t56\t16\t6\t34\t3\n"
      and run_command(job) == simple

    larger = run_command("--size 4 --pieces 3 --summary")
    expect larger.stdout == "{simple.stdout}2v1\t336\t98\t48\t190\t4\n"

    tables = "KvK\t56\t14\t2\t40\t3\nKvM\t84\t39\t15\t30\t5\nMvM\t32\t16\t8\t8\t5\n"
    run = run_command("--rules international {job}")
    expect run.exit_code == 0 and run.stdout == summary_heading + tables
  })
}

// The options.

test "a seed repeats a run, and another seed changes the run but not the tables" with scenarios {
  job = "--rules {each(Rules.all).name} --size 4"
  with_tool(() => {
    first = run_command("{job} --seed 1")
    other = run_command("{job} --seed 2")
    expect run_command("{job} --seed 1") == first
    expect other.stdout == first.stdout and other.stderr != first.stderr
  })
}

test "each option sets its own part of the simulation" with scenarios {
  links = Links { loss: 20, repeats: 30, max_delay: 6 }
  conditions = Conditions { nodes: 3, seed: 7, links, crashes: 8, handovers: 9 }
  var cluster = Cluster(Plan(4, 2, 5), conditions)
  while not cluster.is_done() { cluster.tick() }
  expected = "{describe_run(cluster)}\n"

  with_tool(() => {
    job = "--size 4 --pieces 2 --slices 5 --nodes 3 --seed 7"
    faults = "--loss 20 --repeats 30 --max-delay 6 --crashes 8 --handovers 9"
    expect run_command("{job} {faults}").stderr == expected
  })
}

test "--verbose tells of every start, finish, crash and handover once" with scenarios {
  (job, tables) = each(
    ("--size 4", "1v1 2v1"),
    ("--size 4 --pieces 2 --max-delay 2000", "1v1"),
    ("--size 4 --rules international", "KvK KvM MvM KKvK KKvM KMvK KMvM MMvK MMvM"),
  )
  with_tool(() => {
    options = "{job} --slices 3 --crashes 5 --handovers 30"
    run = run_command("{options} --verbose")
    plain = run_command(options)
    expect run.stdout == plain.stdout and run.stderr.ends_with(plain.stderr)

    lines = run.stderr.lines()
    for name in tables.words().list().flat_map(table => List.filled_by(3, at => "{table}/{at}")) {
      expect lines.count(line => line.ends_with("starts {name}")) == 1
      expect lines.count(line => line.ends_with("declares the draws of {name}")) == 1
    }

    crashes = lines.count(line => line.ends_with(" crashes"))
    handovers = lines.count(line => line.contains(" hands "))
    expect handovers > 1 and handovers == lines.count(line => line.contains(" takes over "))
    expect plain.stderr.ends_with(", {crashes.with_commas()} crashes, {handovers} handovers\n")
  })
}

test "a number that's out of range is refused, and so is an unknown game" with scenarios {
  option = each(
    "--rules english",
    "--rules International",
    "--rules int",
    "--size 3",
    "--size 11",
    "--pieces 1",
    "--pieces 9",
    "--nodes 0",
    "--slices 0",
    "--loss 100",
    "--repeats -1",
    "--max-delay 0",
    "--crashes 100",
    "--handovers 100",
    "--max-positions 0",
  )
  with_tool(() => {
    run = run_command(option)
    expect run.exit_code == 2 and run.stdout == "" and run.stderr.contains(option.cut(' ').0)
  })
}

test "--help lists every option" with scenarios {
  options = [
    "--rules",
    "--size N",
    "--pieces N",
    "--nodes N",
    "--slices N",
    "--seed N",
    "--loss N",
    "--repeats N",
    "--max-delay N",
    "--crashes N",
    "--handovers N",
    "--summary",
    "--verbose",
    "--tables NAMES",
    "--max-positions N",
  ]

  with_tool(() => {
    help = run_command("--help").stdout
    for option in options { expect help.contains(option) }
  })
}

// The two limits.

test "a job with too many positions is refused" with scenarios {
  with_tool(() => {
    expect_refused("--size 10 --pieces 8", ["150,004,741,950", "100,000,000", "--max-positions"])
    expect_refused("--rules international --size 10 --pieces 5", ["1,613,387,095", "100,000,000"])
  })
}

test "a job with too many slices to keep track of is refused" with scenarios {
  with_tool(() => {
    expect_refused("--nodes 8 --slices 62501", ["1,000,016", "1,000,000", "--nodes", "--slices"])
    expect_refused("--rules international --nodes 8 --slices 13889", ["1,000,008", "1,000,000"])
  })
}

test "a job that's over both limits is refused for its positions" with scenarios {
  with_tool(() => {
    options = "--size 10 --pieces 6 --nodes 65535 --slices 65535"
    expect_refused(options, ["1,052,130,450", "100,000,000", "--max-positions"])
    expect not run_command(options).stderr.contains("--slices")
  })
}

test "a job with just as many positions as the limit runs, and prints the same" with scenarios {
  (job, positions) = each(
    ("--size 4 --pieces 3 --summary", 392),
    ("--rules international --size 4 --pieces 2 --summary", 172),
  )
  with_tool(() => {
    run = run_command("{job} --max-positions {positions}")
    expect run.exit_code == 0 and run == run_command(job)
    (needed, limit) = ("{positions}", "{positions - 1}")
    expect_refused("{job} --max-positions {limit}", [needed, limit, "--max-positions"])
  })
}

// Goes over the squares, and keeps count of the ways to have placed so many white and black pieces.
fn count_positions(grid: Grid, pieces: Int) -> Int {
  var ways = Map.of_pairs([((0, 0), 1)])
  for square in 0..grid.square_count() {
    for (white, black), count in copy ways {
      if white + black == pieces { continue }
      ways.get_or_insert((white + 1, black), 0) += count * (1 + Int(grid.allows_man(square, true)))
      ways.get_or_insert((white, black + 1), 0) += count * (1 + Int(grid.allows_man(square, false)))
    }
  }

  ways.retain(((white, black), _) => white > 0 and black > 0)
  ways.values().sum()
}

// How many tables a whole job has. The figures are written out, so as not to rest on the plan.
fn table_count(rules: Rules, pieces: PieceCount) -> Int {
  from_two_pieces = match rules {
    :simple => [1, 2, 4, 6, 9, 12, 16]
    :international => [3, 9, 23, 45, 82, 134, 210]
  }

  from_two_pieces[pieces - 2]
}

test "a job of any size is refused, with its numbers, if it's over a limit by any amount" (
  size: BoardSize,
  pieces: PieceCount,
  nodes: NodeCount,
  slices: SliceCount,
  excess: Size,
) with scenarios {
  rules = each(Rules.all)
  positions = count_positions(grid_for(size, rules), pieces)
  limit = positions - 1 - excess % (positions - 1)
  tracked = nodes * slices * table_count(rules, pieces)
  game = "--rules {rules.name} --size {size} --pieces {pieces}"
  job = "{game} --nodes {nodes} --slices {slices} --verbose"
  with_tool(() => {
    numbers = [positions.with_commas(), limit.with_commas()]
    expect_refused("{job} --max-positions {limit}", [numbers[0], numbers[1], "--max-positions"])
    if tracked > 1_000_000 {
      product = tracked.with_commas()
      expect_refused("{job} --max-positions {positions}", [product, "1,000,000", "--nodes"])
    }
  })
}

test "the limits count the named tables and those that they need, and no others" with scenarios {
  kings = each("KvK,KKvK,KKKvK,KKKKvK", "KKKKvK")
  with_tool(() => {
    job = "--rules international --size 10 --pieces 5 --tables {kings}"
    expect_refused("{job} --max-positions 23150049", ["23,150,050", "23,150,049"])
    for names in ["KvK,KKvK", "KKvK"] {
      expect_refused("--rules international --tables {names} --nodes 8 --slices 62501", [
        "1,000,016",
      ])
    }

    small = "--size 4 --pieces 8 --tables 2v1"
    expect run_command("{small} --max-positions 392").exit_code == 0
    expect_refused("{small} --max-positions 391", ["392", "391"])

    // Every --tables counts.
    expect_refused("--pieces 4 --tables 3v1 --tables 2v2 --max-positions 48041", ["48,042"])
  })
}

// Choosing tables.

// The listing has a run of lines for each line of the summary, and both begin with a heading.
fn only_tables(names: [Text], whole_summary: Str, whole_listing: Str) -> (Text, Text) {
  (rows, lines) = (whole_summary.lines(), whole_listing.lines())
  var summary = "{rows[0]}\n", listed = "{lines[0]}\n", first = 1
  for row in rows[1..] {
    [name, count, ..] = row.split('\t').list() else panic("{row}")
    if names.any(wanted => wanted == name) {
      summary.add("{row}\n")
      for line in lines[first..first + number(count)] { listed.add("{line}\n") }
    }

    first += number(count)
  }

  (summary, listed)
}

type Choices = List<Size> where 1 <= it.size <= 4

test "--tables prints just the named tables' lines, in the usual order, whatever goes wrong" (
  choices: Choices,
  seed: Size,
  chance: Common,
) with scenarios {
  set_time_limit(120s)
  game = each("--size 4 --pieces 4", "--rules international --size 4 --pieces 3")
  with_tool(() => {
    calm = "{game} --nodes 1 --slices 1 --crashes 0"
    whole_summary = run_command("{calm} --summary").stdout
    rows = whole_summary.lines()
    names = choices.map(choice => "{rows[1 + choice % (rows.size - 1)].cut('\t').0}")
    (summary, listed) = only_tables(names, whole_summary, run_command(calm).stdout)

    faults = "--seed {seed} --loss {chance} --repeats {chance} --crashes 5 --handovers {chance}"
    job = "{game} --nodes 3 --slices 2 {faults} --tables {names.join(",")}"
    expect run_command(job) is CommandResult { exit_code: 0, stdout, .. } and stdout == listed
    expect run_command("{job} --summary").stdout == summary
  })
}

test "a named table with no positions has zeros in the summary, and no lines" with scenarios {
  with_tool(() => {
    job = "--rules international --size 4 --pieces 8 --tables MMMMMMMvK --nodes 1 --slices 1"
    expect run_command("{job} --summary").stdout == "{summary_heading}MMMMMMMvK\t0\t0\t0\t0\t0\n"
    expect run_command(job).stdout == listing_heading
  })
}

test "the computers start just the named tables and those that they need" with scenarios {
  with_tool(() => {
    run = run_command("--rules international --size 4 --pieces 8 --slices 1 --tables KMvK -v")
    started = run.stderr.lines().filter_map(line => line.cut_text(" starts ").1)
    expect started.sorted().join(" ") == "KKvK/0 KMvK/0 KvK/0 KvM/0"
  })
}

test "naming every table gives the same run as naming none" with scenarios {
  with_tool(() => {
    expect run_command("--size 4 -v --tables 2v1,1v1") == run_command("--size 4 -v")
  })
}

test "the first bad name is reported, ahead of either limit" with scenarios {
  (options, name) = each(
    ("--rules international --size 10 --pieces 8 --tables KvK,KvKK --max-positions 1", "KvKK"),
    ("--rules international --pieces 3 --tables KvK,KKvK,KKKvK", "KKKvK"),
    ("--rules international --tables kvk,KvKK --nodes 65535 --slices 65535", "kvk"),
    ("--rules international --tables MKvK", "MKvK"),
    ("--rules international --tables MvK", "MvK"),
    ("--rules international --tables 1v1", "1v1"),
    ("--tables KvK", "KvK"),
    ("--tables 1v2", "1v2"),
    ("--tables 01v1", "01v1"),
    ("--tables -1v1", "-1v1"),
    ("--tables '1v1, 2v1'", " 2v1"),
    ("--tables '1v1\n2v1'", `1v1\x0a2v1`),
    ("--tables ''", ""),
    ("--tables=", ""),
    ("--tables 1v1,", ""),
    ("--tables ,1v1", ""),
    ("--tables 1v1,,2v1", ""),
    ("--tables bad --tables 1v1", "bad"),
    ("--tables 1v1,9v9 --tables 2v1 --max-positions 1", "9v9"),
    ("--tables 1v1 --tables 9v9 --tables 8v8", "9v9"),
    ("--tables '' --tables 1v1", ""),
    ("--tables 1v1 --tables ''", ""),
  )
  with_tool(() => {
    expect_refused(options, ["--tables"])
    expect run_command(options).stderr.contains("\"{name}\"")
  })
}

test "a second --tables adds to the first" with scenarios {
  with_tool(() => {
    run = run_command("--pieces 4 --tables 2v2,2v1 --tables 1v1 --tables 2v1 --summary")
    smaller = "1v1\t306\t84\t34\t188\t7\n2v1\t4896\t2536\t2008\t352\t28\n"
    expect run.exit_code == 0
    expect run.stdout == "{summary_heading}{smaller}2v2\t18360\t6459\t582\t11319\t37\n"

    // Any other option keeps its last value.
    job = "--rules international --size 6 --tables KMvK --size 4 --tables KvK --summary"
    tables = "KvK\t56\t14\t2\t40\t3\nKMvK\t504\t221\t104\t179\t22\n"
    expect run_command(job) is CommandResult { exit_code: 0, stdout, .. }
      and stdout == summary_heading + tables
  })
}

// Each name says whether it begins a new --tables.
type Lists = List<(Size, Bool)> where 1 <= it.size <= 5

test "however a list is shared among several --tables, the command does just the same" (
  lists: Lists,
  is_limited: Bool,
) with scenarios {
  names = ["1v1", "2v1", "3v1", "2v2", "1v1", "2v1", "", "9v9", "bad"]
  job = "--size 4 --pieces 4 --summary --max-positions {if is_limited { 1000 } else { 2000 }}"
  var apart = "", joined = ""
  for at, (choice, is_new) in lists {
    name = names[choice % names.size]
    apart.add(if at == 0 or is_new { " --tables={name}" } else { ",{name}" })
    joined.add(if at == 0 { " --tables={name}" } else { ",{name}" })
  }

  with_tool(() => {
    expect run_command("{job}{apart}") == run_command("{job}{joined}")
  })
}
