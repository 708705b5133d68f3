// pixel-once MESH OUTLINE
//
// This is the only module that touches files or prints.
import cli
import io
import system
import ./blame
import ./input
import ./outline { Outline }
import ./picture
import ./precision { Bits }
import ./report
import ./sweep { is_lowest_clean, stays_clean }
import ./trial

// Checks that a mesh covers every visible pixel exactly once, at its own precision and at each
// coarser one. Exits with 0 if they all pass, and with 1 if any fails.
data Options {
  mesh: cli.File,
  outline: cli.File,
  down_to: Bits = 0,  // the coarsest precision to test, in bits after the binary point
  explain: Bits?,     // the precision to show in detail (by default the finest that fails)
  map: cli.File?,     // save that precision's fault map as a PNG, with a pixel for each sample
} where (explain else down_to) >= down_to, "--explain is coarser than --down-to"

Options is cli.Cli {
  mesh as "MESH",
  outline as "OUTLINE",
  down_to as "--down-to BITS",
  explain as "--explain BITS",
  map as "--map FILE"
}

// The ways that a run can go wrong. Each one holds the message for the user.
type Failure = bad_input(Text) | write_failed(Text)

fn load<T: Owned>(file: cli.File, parse: fn([u8]) -> T fails input.Mistake) -> T {
  contents = io.read(file.path()) catch e { fail Failure.bad_input("{e.unquoted()}") }
  parse(contents) catch mistake {
    place = if mistake.line is some(line) { "{file.text()}:{line}" } else { "{file.text()}" }
    fail Failure.bad_input("{place}: {mistake.message}")
  }
}

fn refuse_if_finer(option: Str, bits: Bits, mesh: input.Mesh) {
  if bits > mesh.bits {
    fail Failure.bad_input("{option} {bits} is finer than the mesh, which has bits {mesh.bits}")
  }
}

fn refuse_if_input(map: cli.File, options: Options) {
  for source in [options.mesh, options.outline] {
    is_input = io.is_same_file(map.path(), source.path()) catch e {
      fail Failure.bad_input("{e.unquoted()}")
    }

    if is_input {
      fail Failure.bad_input("--map would overwrite {source.text()}")
    }
  }
}

fn save_picture(file: cli.File, rendering: trial.Rendering) {
  io.save(file.path(), picture.draw(rendering)) catch e {
    fail Failure.write_failed("the map wasn't saved: {e.unquoted()}")
  }
}

// Whether the output ends by giving the lowest precision that really stays clean.
spec fn has_printed_verdict(mesh: input.Mesh, outline: Outline, coarsest: Bits) -> Bool {
  io.printed() is some(output) and any answer: Bits? {
    is_lowest_clean(answer, outline, mesh.triangles, mesh.bits, coarsest)
      and output.ends_with(report.verdict_line(answer))
  }
}

// Prints the report, and returns whether every tested precision passed.
fn judge(mesh: input.Mesh, outline: Outline, options: Options) -> Bool {
  require options.down_to <= mesh.bits
  claim if succeeds {
    result == stays_clean(outline, mesh.triangles, mesh.bits, options.down_to)
  }

  claim if succeeds { has_printed_verdict(mesh, outline, options.down_to) }

  results = sweep.run(outline, mesh.triangles, mesh.bits, options.down_to)
  explained = options.explain else results.first_failure else options.down_to
  rendering = trial.render(outline, mesh.triangles, explained)
  if options.map is some(file) { save_picture(file, rendering) }

  sections = [
    report.trial_table(results.trials),
    report.fault_map(rendering),
    report.culprits(blame.find(mesh.triangles, rendering), mesh, explained),
    report.verdict(results),
  ]
  io.with_stdout(add => add(sections.join("\n"))) catch e {
    fail Failure.write_failed("the report is incomplete: {e.text()}")
  }

  results.first_failure is none
}

// Returns whether every tested precision passed.
fn run(options: Options) -> Bool {
  mesh = load(options.mesh, input.parse_mesh)
  outline = load(options.outline, input.parse_outline)
  refuse_if_finer("--down-to", options.down_to, mesh)
  if options.explain is some(bits) { refuse_if_finer("--explain", bits, mesh) }
  if options.map is some(file) { refuse_if_input(file, options) }

  judge(mesh, outline, options)
}

// Prints the message on standard error, with any control characters escaped, and returns the code.
fn report_error(exit_code: u8, message: Str) -> u8 {
  io.report(exit_code, "pixel-once: {system.unquoted_line(message)}")
}

fn main() -> u8 {
  // Whenever it exits with 0 or 1, both files were accepted, and the verdict on them is right.
  claim if cli.read<Options> never failed and result < 2 {
    any cli.read<Options>(_, _, _, _, _) returned options {
      any io.read(mesh_path, _) returned mesh_text {
        any io.read(outline_path, _) returned outline_text {
          mesh_path == options.mesh.path()
            and outline_path == options.outline.path()
            and input.parse_mesh(mesh_text) returns mesh
            and input.parse_outline(outline_text) returns outline
            and (result == 0) == stays_clean(outline, mesh.triangles, mesh.bits, options.down_to)
            and has_printed_verdict(mesh, outline, options.down_to)
        }
      }
    }
  }

  // Bad input never gets a verdict, or any other part of the report.
  claim if cli.read<Options> never failed and result == 2 { io.printed() == [] }

  options = cli.read<Options>("pixel-once") catch e { return cli.report(e) }
  all_passed = run(options) catch failure {
    return match failure {
      :bad_input(message) => report_error(2, message)
      :write_failed(message) => report_error(3, message)
    }
  }

  if all_passed { 0 } else { 1 }
}
