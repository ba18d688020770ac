// Files that are written while they're read.
import sim
import server/scenarios { run_command, write_file }
import ./setup { Files, demo, demo_products, refusal, with_files }

test "purchases that are exported again during a run aren't mixed with the old ones"
    with scenarios {
  export = "shopper,product\n" + "old,plum\n".repeat(1000)
  with_files(Files { products: demo_products, purchases: export }, () => {
    (result, _) = sim.pause_at_file_operation(
      each(1..=20),
      1m,
      () => run_command("products.csv purchases.csv -w 75"),
      _ => write_file("purchases.csv", export.replace("old", "new")),
    )

    expect result.exit_code == 2 or result.stdout.starts_with("Reach: 1 of 1 shoppers")
  })
}

// Each file takes several reads, and the larger of the purchases is read by spans. Every row
// depends on `name`, so a mixture of two versions has a report of its own.
fn version(path: Str, name: Str, note_bytes: Size) -> Text {
  note = "x".repeat(note_bytes)
  if path == "products.csv" {
    "product,width,required,note\n" + List.filled_by(4, at => "{name}{at},1,yes,{note}\n").join("")
  } else {
    "shopper,product,note\n" + List.filled_by(4, at => "{name}{at},plum,{note}\n").join("")
  }
}

test "whenever a file is rewritten, the result is for one version, or the run is refused"
    with scenarios {
  set_time_limit(120s)
  (path, note_bytes) =
    each(("products.csv", 3000), ("purchases.csv", 3000), ("purchases.csv", 270_000))
  (before, after) =
    (version(path, "old", note_bytes), version(path, "new", note_bytes + each(0, 9, -9)))
  command = "products.csv purchases.csv -w 75"
  with_files(demo, () => {
    write_file(path, after)
    of_after = run_command(command)
    write_file(path, before)
    of_before = run_command(command)
    expect of_before.exit_code == 0 and of_after.exit_code == 0

    operation = each(1..=30)
    (result, rewrite) = sim.pause_at_file_operation(
      operation,
      1m,
      () => run_command(command),
      _ => write_file(path, after),
    )
    if operation == 30 { expect rewrite is none }  // So no operation was left out.

    expect [of_before, of_after, refusal("{path}: it has changed since it was read")].has(result)
  })
}
