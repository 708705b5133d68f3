// pixel-once MESH OUTLINE
//
// This is the only module that touches files or prints.
import cli
import io
import system
import ./blame
import ./input
import ./picture
import ./precision { Bits }
import ./report
import ./sweep
import ./trial

// Checks that a mesh covers every visible pixel exactly once, at its own precision and at each
// coarser one. Exits with 0 if they all pass, and with 1 if any fails.
data Options {
  mesh: cli.File,
  outline: cli.File,
  down_to: Bits = 0,  // the coarsest precision to test, in bits after the binary point
  explain: Bits?,     // the precision to show in detail (by default the finest that fails)
  map: cli.File?,     // save that precision's fault map as a PNG, with a pixel for each sample
} where (explain else down_to) >= down_to, "--explain is coarser than --down-to"

Options is cli.Cli {
  mesh as "MESH",
  outline as "OUTLINE",
  down_to as "--down-to BITS",
  explain as "--explain BITS",
  map as "--map FILE"
}

// The ways that a run can go wrong. Each one holds the message for the user.
type Failure = bad_input(Text) | write_failed(Text)

fn load<T: Owned>(file: cli.File, parse: fn([u8]) -> T fails input.Mistake) -> T {
  contents = io.read(file.path()) catch e { fail Failure.bad_input("{e.unquoted()}") }
  parse(contents) catch mistake {
    place = if mistake.line is some(line) { "{file.text()}:{line}" } else { "{file.text()}" }
    fail Failure.bad_input("{place}: {mistake.message}")
  }
}

fn refuse_if_finer(option: Str, bits: Bits, mesh: input.Mesh) {
  if bits > mesh.bits {
    fail Failure.bad_input("{option} {bits} is finer than the mesh, which has bits {mesh.bits}")
  }
}

fn refuse_if_input(map: cli.File, options: Options) {
  for source in [options.mesh, options.outline] {
    is_input = io.is_same_file(map.path(), source.path()) catch e {
      fail Failure.bad_input("{e.unquoted()}")
    }

    if is_input {
      fail Failure.bad_input("--map would overwrite {source.text()}")
    }
  }
}

fn save_picture(file: cli.File, rendering: trial.Rendering) {
  io.save(file.path(), picture.draw(rendering)) catch e {
    fail Failure.write_failed("the map wasn't saved: {e.unquoted()}")
  }
}

// Returns whether every tested precision passed.
fn run(options: Options) -> Bool {
  mesh = load(options.mesh, input.parse_mesh)
  outline = load(options.outline, input.parse_outline)
  refuse_if_finer("--down-to", options.down_to, mesh)
  if options.explain is some(bits) { refuse_if_finer("--explain", bits, mesh) }
  if options.map is some(file) { refuse_if_input(file, options) }

  results = sweep.run(outline, mesh.triangles, mesh.bits, options.down_to)
  explained = options.explain else results.first_failure else options.down_to
  rendering = trial.render(outline, mesh.triangles, explained)
  if options.map is some(file) { save_picture(file, rendering) }

  sections = [
    report.trial_table(results.trials),
    report.fault_map(rendering),
    report.culprits(blame.find(mesh.triangles, rendering), mesh, explained),
    report.verdict(results),
  ]
  io.with_stdout(add => add(sections.join("\n"))) catch e {
    fail Failure.write_failed("the report is incomplete: {e.text()}")
  }

  results.first_failure is none
}

// Prints the message on standard error, with any control characters escaped, and returns the code.
fn report_error(exit_code: u8, message: Str) -> u8 {
  io.report(exit_code, "pixel-once: {system.unquoted_line(message)}")
}

fn main() -> u8 {
  options = cli.read<Options>("pixel-once") catch e { return cli.report(e) }
  all_passed = run(options) catch failure {
    return match failure {
      :bad_input(message) => report_error(2, message)
      :write_failed(message) => report_error(3, message)
    }
  }

  if all_passed { 0 } else { 1 }
}
