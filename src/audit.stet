// Reads many exports at once. Each file's task sends its devices to the one task that owns the
// inventory.
import cli
import cores
import io
import logging
import tasks
import server/mailbox
import ./exports { Export }
import ./inventory { Inventory }
import ./report { FailedFile, Report }

// This bounds the open files and the text in memory. Further files wait for their turn.
const files_at_once = 64

// A file's devices arrive together, so a file that fails partway adds none.
shared port Intake = mailbox.Mailbox<Export, ()>

pub fn run(named: [cli.File]) -> Report {
  // The report has what the inventory found.
  claim if succeeds {
    any Inventory.findings(_) returned found { result.findings == found }
  }

  // Each file is counted as read or listed as failed. That's checked below, on every run.
  claim if succeeds {
    any without_repeats(_) returned files { result.files_read + result.failed.size == files.size }
  }

  // Failed files are in order of name, whichever failed first.
  claim if succeeds { result.failed.strictly_sorted((a, b) => a.file < b.file) }

  files = without_repeats(named)
  var stock = Inventory.new()
  with Intake = mailbox.new() {
    (_, outcomes) = tasks.all(
      () => mailbox.serve(Intake, export => stock.add(export)),
      () => {
        outcomes = tasks.map(files, max_tasks: files_at_once, file => submit(file))
        Intake.close()
        outcomes
      },
    )

    // These are in the order of `files`, which is sorted, whichever finished first.
    proof failures_keep_order(files, outcomes)
    failed = outcomes.filter_map(outcome => outcome)
    if stock.file_count() + failed.size != files.size {
      panic("each file is either added or failed")
    }

    Report {
      files_read: stock.file_count(),
      device_count: stock.device_count(),
      findings: stock.findings(),
      failed,
    }
  }
}

proof fn failures_keep_order(files: [cli.File], outcomes: [FailedFile?]) {
  require files.strictly_sorted((a, b) => a.text() < b.text()), outcomes.size <= files.size
  require every i, outcome in outcomes {
    if outcome is some(failure) { failure.file == files[i].text() }
  }

  claim outcomes.filter_map(outcome => outcome).strictly_sorted((a, b) => a.file < b.file)
  claim every failure in outcomes.filter_map(outcome => outcome) {
    any i in 0..outcomes.size { failure.file == files[i].text() }
  }

  if outcomes.size > 0 { failures_keep_order(files, outcomes[..outcomes.size - 1]) }
}

// Reading one file twice would make every tag in it a duplicate. Of a file's names, this keeps the
// one that sorts first, so the order of the arguments doesn't matter.
fn without_repeats(named: [cli.File]) -> List<cli.File> {
  claim result.strictly_sorted((a, b) => a.text() < b.text())

  var files = List<cli.File>(), names = Set<Text>(), stats = Set<io.Stat>()
  by_name = named.sorted_by(file => file.text())
  for at, file in by_name {
    invariant every kept in files {
      names.has(kept.text()) and every later in by_name[at..] { kept.text() <= later.text() }
    }

    // A file that can't be looked at is kept, and reading it reports why.
    found = io.stat(file.path()) catch _ { none }
    is_new = names.add(file.text()) and (if found is some(stat) { stats.add(stat) } else { true })
    if is_new {
      files.push(file)
    } else {
      logging.warn("skipped a repeat", [("file", "{file.text()}")])
    }
  }

  files
}

// Returns a bad file's failure as a value, since failing would cancel the other files' tasks.
fn submit(file: cli.File) -> FailedFile? {
  // Either the inventory gets just what was loaded, or it gets nothing and the file is named.
  claim if succeeds and result is none { mailbox.call returned _ }
  claim if succeeds and result is some(failure) {
    failure.file == file.text() and mailbox.call never called and load failed _
  }

  claim before mailbox.call<Export, ()>(_, export, _) {
    last load returned loaded and export == loaded
  }

  name = file.text()
  logging.info("reading", [("file", "{name}")])
  parsed = load(file) catch FailedFile(failure) {
    logging.error("failed", [("file", "{name}"), ("reason", "{failure.reason}")])
    return failure
  }

  count = parsed.devices.size
  mailbox.call(Intake, parsed)
  logging.info("parsed", [("file", "{name}"), ("devices", "{count}")])
  none
}

// Other threads do both the reading and the parsing, so a slow or large file holds up no other.
fn load(file: cli.File) -> Export {
  claim if succeeds { result.file == file.text() }
  claim if fails FailedFile(failure) { failure.file == file.text() }

  name = file.text()
  text = cores.without_blocking(() => io.read_text(file.path())) catch io.Error(problem) {
    fail FailedFile { file: name, reason: "{problem.reason}" }
  }

  parsed = cores.compute(() => Export(name, exports.parse(text))) catch problem {
    fail FailedFile { file: name, reason: "line {problem.line}: {problem.reason}" }
  }

  parsed else panic("nothing cancels a parse, or gives it a deadline")
}
