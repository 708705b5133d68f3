// These tests run the real main on a simulated machine.
import server/scenarios { CommandResult, read_file_bytes, run_command, start_command, write_file }
import ./model
import ./scenes { Precision, Scene, mesh_file }

const junction_mesh: [u8] = embed "../examples/t-junction.mesh"
const junction_outline: [u8] = embed "../examples/t-junction.outline"

fn with_tool(scene: fn()) {
  scenarios.run(main, autostart: false, () => {
    write_file("mesh", junction_mesh)
    write_file("outline", junction_outline)
    scene()
  })
}

fn refusal(message: Str) -> CommandResult {
  CommandResult { exit_code: 2, stderr: "pixel-once: {message}\n" }
}

test "the whole report on a T-junction" with scenarios {
  expected = """
    bits      cracked      doubled      flipped    collapsed  result
       2            0            0            0            0  pass
       1            0            0            0            0  pass
       0            2            0            0            0  FAIL

    Fault map at 0 bits (29 visible samples)
    +--------+
    |......  |
    |..C.... |
    |....C...|
    |........|
    +--------+
    One character for each pixel: . clean, C cracked, D doubled

    Triangles responsible at 0 bits
      triangle 0 (0 1 2) has an open edge 2-0 beside 2 cracked samples, the first at (2, 1)
      triangle 1 (0 4 3) has an open edge 0-4 beside 1 cracked sample, at (2, 1)
      triangle 2 (4 2 3) has an open edge 4-2 beside 2 cracked samples, the first at (2, 1)

    Lowest tested precision that stays clean: 1 bit

    """
  with_tool(() => {
    expect run_command("mesh outline") == CommandResult { exit_code: 1, stdout: expected }
  })
}

test "the whole report and the exit code match the model" (
  scene: Scene,
  low: Precision?,
  pick: Precision?,
) with scenarios {
  down_to = (low else 0) % (scene.bits + 1)
  explain = pick.map(n => down_to + n % (scene.bits - down_to + 1))
  var command = "mesh outline"
  if low is not none { command.add(" --down-to {down_to}") }
  if explain is some(bits) { command.add(" --explain {bits}") }

  with_tool(() => {
    write_file("mesh", mesh_file(scene.mesh(), scene.bits))
    write_file("outline", scene.outline_file())
    result = run_command(command)
    (exit_code, report) = model.expected_run(scene, down_to, explain)
    expect result.stdout == report
    expect result.exit_code == exit_code
  })
}

test "it exits with 0 if every tested precision passes" with scenarios {
  with_tool(() => {
    result = run_command("mesh outline --down-to 2")
    expect result.exit_code == 0 and result.stdout.ends_with("stays clean: 2 bits\n")
  })
}

test "a lucky pass below a failure changes neither the exit code nor the verdict" with scenarios {
  with_tool(() => {
    // Two strips, with a gap from x = 1.5 to 1.75 that closes only at whole pixels.
    vertices = [0, 6, 7, 16].map(x => "vertex {x} 0\nvertex {x} 4\n").join("")
    triangles = "triangle 0 2 3\ntriangle 0 3 1\ntriangle 4 6 7\ntriangle 4 7 5\n"
    write_file("seam", "bits 2\n{vertices}{triangles}")
    write_file("strip", "display 4 1\nbits 0\ncorner 0 0\ncorner 4 0\ncorner 4 1\ncorner 0 1\n")

    result = run_command("seam strip")
    expect result.stdout.lines()[1..4].map(line => line.last_bytes(4)) == ["FAIL", "FAIL", "pass"]
    expect result.exit_code == 1
    expect result.stdout.ends_with("stays clean: none, since the mesh fails as given\n")
  })
}

test "a mesh that fails as given has no clean precision" with scenarios {
  with_tool(() => {
    write_file("empty", "bits 1\n")
    result = run_command("empty outline")
    expect result.exit_code == 1
    expect result.stdout.ends_with("stays clean: none, since the mesh fails as given\n")
  })
}

test "the map is of the finest failure, or else the coarsest pass, unless one is chosen"
    with scenarios {
  with_tool(() => {
    write_file("empty", "bits 3\n")
    expect run_command("empty outline").stdout.contains("Fault map at 3 bits")
    expect run_command("mesh outline --down-to 1").stdout.contains("Fault map at 1 bit")

    chosen = run_command("mesh outline --explain 2")
    expect chosen.exit_code == 1 and chosen.stdout.contains("Fault map at 2 bits")
  })
}

test "the triangles in a fold are named with their vertices" with scenarios {
  with_tool(() => {
    write_file("folded", concat([junction_mesh, "vertex 6 0\nvertex 0 6\ntriangle 0 6 5\n"]))
    expected = """
      Triangles responsible at 2 bits
        triangle 1 (0 4 3) covers 1 doubled sample, at (0, 0)
        triangle 3 (0 6 5) is flipped
        triangle 3 (0 6 5) covers 1 doubled sample, at (0, 0)

      """
    expect run_command("folded outline").stdout.contains(expected)
  })
}

test "the open edges of a counterclockwise mesh are named by their own vertices" with scenarios {
  with_tool(() => {
    backward = junction_mesh
      .replace("triangle 0 1 2", "triangle 2 1 0")
      .replace("triangle 0 4 3", "triangle 3 4 0")
      .replace("triangle 4 2 3", "triangle 3 2 4")
    write_file("backward", backward)
    expected = """
      Triangles responsible at 0 bits
        triangle 0 (2 1 0) has an open edge 0-2 beside 2 cracked samples, the first at (2, 1)
        triangle 1 (3 4 0) has an open edge 4-0 beside 1 cracked sample, at (2, 1)
        triangle 2 (3 2 4) has an open edge 2-4 beside 2 cracked samples, the first at (2, 1)

      """
    expect run_command("backward outline").stdout.contains(expected)
  })
}

test "--map saves a picture, and changes nothing in the report" with scenarios {
  with_tool(() => {
    expect run_command("mesh outline --map faults.png") == run_command("mesh outline")
    expect read_file_bytes("faults.png") is some(saved) and saved[1..4] == "PNG".bytes
  })
}

test "the picture is of the precision that the report explains" with scenarios {
  with_tool(() => {
    // This doubles a sample as given, and has cracks too at whole pixels.
    write_file("folded", concat([junction_mesh, "vertex 6 0\nvertex 0 6\ntriangle 0 6 5\n"]))
    expect run_command("folded outline --map default.png").stdout.contains("Fault map at 2 bits")
    for bits in [0, 2] {
      expect run_command("folded outline --explain {bits} --map {bits}.png").exit_code == 1
    }

    expect read_file_bytes("default.png") == read_file_bytes("2.png")
    expect read_file_bytes("default.png") != read_file_bytes("0.png")
  })
}

test "--map never overwrites an input, and says when it can't save" with scenarios {
  with_tool(() => {
    expect run_command("mesh outline --map ./mesh") == refusal("--map would overwrite mesh")
    expect run_command("mesh outline --map outline") == refusal("--map would overwrite outline")

    unsaved = run_command("mesh outline --map absent/faults.png")
    expect unsaved.exit_code == 3 and unsaved.stderr.contains("the map wasn't saved")
  })
}

test "bad input gets a message and no verdict" with scenarios {
  with_tool(() => {
    write_file("empty", "")
    expect run_command("absent outline") == refusal("absent: no such file or folder")
    expect run_command("mesh empty") == refusal("empty: there's no display line")
    expect run_command("outline mesh")
      == refusal("outline:2: a line of a mesh starts with bits, vertex or triangle")
    expect run_command("mesh outline --down-to 3")
      == refusal("--down-to 3 is finer than the mesh, which has bits 2")
    expect run_command("mesh outline --down-to -1").exit_code == 2
    expect run_command("mesh outline --explain 3")
      == refusal("--explain 3 is finer than the mesh, which has bits 2")
    expect run_command("mesh outline --explain 0 --down-to 1").stderr.contains("is coarser than")
    expect run_command("mesh").exit_code == 2
  })
}

test "a reader that goes away ends the tool with 141" with scenarios {
  with_tool(() => {
    process = start_command("mesh outline")
    process.close_output()
    expect process.wait_for_exit(1m) == 141
  })
}
