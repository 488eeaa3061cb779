// What holds whatever order the tasks run in, and wherever the disk fails.
import server/scenarios { run_command, write_file }
import ../main { findings_in, play, write_bad }
import ../samples { export }

// Every file has a part in the same duplicate and the same rack, at the same unit, so only the
// report's own sorting can decide their order.
fn write_rival_exports() {
  for file in ["a", "b", "c"] {
    write_file(file, export([
      "AMS,R1,T,1,1,front,half",
      "AMS,R1,{file},1,1,front,full",
      "AMS,R1,{file},2,1,rear,full",
    ]))
  }
}

test "the report is the same whatever order the tasks run in" with scenarios {
  play(() => {
    write_bad()
    write_rival_exports()
    usual = run_command("a b c bad.csv gone.csv")
    ran = simulate(only: [], () => run_command("a b c bad.csv gone.csv"))
    expect ran.stdout == usual.stdout and ran.exit_code == 2
  })
}

test "skipped rows are listed the same, in any order of tasks and for a file named twice"
    with scenarios {
  play(() => {
    write_bad()
    for file in ["a", "b", "c"] {
      write_file(file, export(["x", "AMS,R1,T,1,1,front,half", "y"]))
    }

    usual = run_command("--skip-bad-rows a b c bad.csv gone.csv")
    expect usual.stdout.ends_with(" 7 rows skipped. 1 file failed.\n")
    ran = simulate(only: [], () => run_command("--skip-bad-rows gone.csv c bad.csv b a c"))
    expect ran.stdout == usual.stdout and ran.exit_code == 2
  })
}

test "when the disk fails, a file is either audited in full or named" with scenarios {
  play(() => {
    write_rival_exports()

    // A program that's killed can't report anything.
    ran = simulate(except: [:crash, :power_loss], () => run_command("a b c"))
    is_lost = ran.stderr.contains("rack-audit: the report is incomplete")
    expect is_lost == (ran.exit_code == 3)
    if is_lost { return }

    audited = ["a", "b", "c"].filter(file => not ran.stdout.contains("Not audited: {file}: "))
    expect ran.exit_code == if audited.size == 3 { 1 } else { 2 }
    if not audited.is_empty() {
      expect findings_in(ran.stdout) == findings_in(run_command(audited.join(" ")).stdout)
    }
  })
}

test "when the disk fails, a file either has its bad row listed or is named" with scenarios {
  play(() => {
    write_bad()
    ran = simulate(except: [:crash, :power_loss], () => run_command("--skip-bad-rows bad.csv"))
    is_lost = ran.stderr.contains("rack-audit: the report is incomplete")
    expect ran.exit_code == if is_lost { 3 } else { 2 }
    if is_lost { return }

    has_failed = ran.stdout.contains("Not audited: bad.csv: ")
    expect ran.stdout.contains("Skipped: bad.csv: line 3: ") == not has_failed
    expect ran.stdout.contains("Audited 1 device in 1 file: ") == not has_failed
  })
}
