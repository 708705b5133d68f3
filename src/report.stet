// The parts of the printed report.
import ./blame { Finding, Offense, Samples }
import ./input { Mesh }
import ./precision { Bits }
import ./sweep { Sweep }
import ./text_map
import ./trial { Rendering, Trial }

fn bits_text(bits: Bits) -> Text { bits.with_noun("bit") }

// The counts have room for every sample of the largest display.
fn table_line(bits: Str, counts: [Text], result: Str) -> Text {
  "{bits.pad_start(4)}{counts.map(count => count.pad_start(13)).join("")}  {result}\n"
}

pub fn trial_table(trials: [Trial]) -> Text {
  var text = table_line("bits", ["cracked", "doubled", "flipped", "collapsed"], "result")
  for trial in trials {
    counts = [trial.cracked, trial.doubled, trial.flipped, trial.collapsed]
    result = if trial.passes() { "pass" } else { "FAIL" }
    text.add(table_line("{trial.bits}", counts.map(count => count.with_commas()), result))
  }

  text
}

pub fn fault_map(rendering: Rendering) -> Text {
  map = rendering.map
  visible = map.display.width * map.display.height - map.count(:hidden)
  "Fault map at {bits_text(rendering.bits)} ({visible.with_noun("visible sample")})\n"
    + text_map.draw(map)
}

fn samples_text(samples: Samples, kind: Str) -> Text {
  place = if samples.count == 1 { "at" } else { "the first at" }
  "{samples.count.with_noun("{kind} sample")}, {place} ({samples.column}, {samples.row})"
}

fn offense_text(offense: Offense, vertices: [Int; 3]) -> Text {
  match offense {
    :flips => "is flipped"
    :overlaps(samples) => "covers {samples_text(samples, "doubled")}"
    :open_edge(corner, samples) => {
      edge = "{vertices[corner]}-{vertices[(corner + 1) % 3]}"
      "has an open edge {edge} beside {samples_text(samples, "cracked")}"
    }
    :collapses(samples) => "collapses and leaves {samples_text(samples, "cracked")}"
  }
}

pub fn culprits(findings: [Finding], mesh: Mesh, bits: Bits) -> Text {
  var text = "Triangles responsible at {bits_text(bits)}\n"
  for finding in findings {
    [a, b, c] = mesh.vertex_numbers[finding.triangle]
    offense = offense_text(finding.offense, [a, b, c])
    text.add("  triangle {finding.triangle} ({a} {b} {c}) {offense}\n")
  }

  if findings.is_empty() { text.add("  none\n") }
  text
}

pub spec fn verdict_line(answer: Bits?) -> [u8] {
  "Lowest tested precision that stays clean: ".bytes + match answer {
    none => "none, since the mesh fails as given\n".bytes
    some(1) => "1 bit\n".bytes
    some(bits) => decimal_with_commas(bits) + " bits\n".bytes
  }
}

pub fn verdict(sweep: Sweep) -> Text {
  claim result.bytes == verdict_line(sweep.lowest_clean)

  answer = match sweep.lowest_clean {
    some(bits) => bits_text(bits)
    none => "none, since the mesh fails as given"
  }

  "Lowest tested precision that stays clean: {answer}\n"
}
