// Compares whole reports on generated exports with those of the model.
import server/scenarios { run_command, write_file }
import ../main { findings_in, play }
import ../model { Steps, Typos }

// A file with no rows makes the exit code 2, so this also runs without any such file.
fn expect_as_modeled(rows: [model.Row], option: Str = "", site: model.Site? = none) {
  all: List<model.File> = [:b, :c, :a]
  for file in all { write_file(file.name, model.file_text(rows, file)) }

  with_rows = all.filter(file => rows.any(row => row.file == file))
  var runs: List<List<model.File>> = [all]
  if not with_rows.is_empty() { runs.push_unique(with_rows) }
  for named in runs {
    files = named.map(file => file.name).join(" ")
    ran = run_command("{option} {files} {site.map(name => "--site {name}") else ""}")
    expect (ran.stdout, ran.exit_code) == model.expected(rows, named, site)
  }
}

test "the report matches the model" (steps: Steps) with scenarios {
  play(() => expect_as_modeled(model.rows_of(steps)))
}

test "a report on faces that could be joined in several ways matches the model" (steps: Steps)
    with scenarios {
  rows = model.as_rivals(model.rows_of(steps))
  play(() => expect_as_modeled(rows))
}

test "a report that skips rows matches the model, and has the findings of emptied lines" (
  steps: Steps,
  typos: Typos,
) with scenarios {
  rows = model.with_typos(model.rows_of(steps), typos)
  play(() => {
    expect_as_modeled(rows, "--skip-bad-rows")
    ran = run_command("--skip-bad-rows b c a")

    // The findings are those that the files give without the option, once those lines are emptied.
    for file in model.File.all {
      var lines = model.file_text(rows, file).lines().map(line => "{line}")
      for at in 0..lines.size {
        if ran.stdout.contains("Skipped: {file.name}: line {at + 1}: ") { lines[at] = "" }
      }

      write_file(file.name, lines.join("\n"))
    }

    emptied = run_command("b c a")
    left_empty =
      model.File.all.filter(file => rows.all(row => row.file != file or row.kind is :bad(_)))
    expect (emptied.exit_code == 2) == not left_empty.is_empty()
    expect emptied.stdout.lines().filter(line => line.starts_with("Not audited: ")).join("")
      == left_empty.map(file => "Not audited: {file}: there are no rows below the header").join("")
    expect findings_in(emptied.stdout)
      == findings_in(ran.stdout).filter(line => not line.starts_with("Skipped: "))
  })
}

test "a report for one site matches the model" (steps: Steps, typos: Typos, site: model.Site)
    with scenarios {
  rows = model.rows_of(steps)
  play(() => {
    expect_as_modeled(rows, site: site)
    expect_as_modeled(model.with_typos(rows, typos), "--skip-bad-rows", site)
  })
}
