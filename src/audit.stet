// Reads many exports at once. Each file's task sends its devices to the one task that owns the
// inventory.
import cli
import cores
import io
import logging
import tasks
import server/mailbox
import ./entries { Scope }
import ./exports { Export }
import ./inventory { Inventory }
import ./problems { BadRow, FailedFile }
import ./report { Report }
import ./sources { Source }

// This bounds the open files and the text in memory. Further files wait for their turn.
const files_at_once = 64

// A file's devices arrive together, so a file that fails partway adds none.
shared port Intake = mailbox.Mailbox<Frozen<Export>, ()>

// How a file's task ended.
type Outcome = audited(Frozen<Export>) | failed(FailedFile)

fn Outcome.skipped(self) -> List<BadRow> {
  if self is :audited(export) { export.skipped } else { [] }
}

fn Outcome.failure(self) -> FailedFile? {
  if self is :failed(failure) { failure } else { none }
}

pub fn run(named: [cli.File], skip_bad_rows: Bool, scope: Scope) -> Report {
  // The report has what was found for this scope, in the inventory that counted its files.
  claim result.scope == scope
  claim any Inventory.findings(stock, asked) returned found {
    asked == scope
      and result.findings == found
      and result.files_read == stock.file_count()
      and result.device_count == stock.device_count(scope)
  }

  // Each file is counted as read or listed as failed. That's checked below, on every run.
  claim any sources.find(given) returned files {
    given == named and result.files_read + result.failed.size == files.size
  }

  // Rows are skipped only on request, and the report has each one that a file's task skipped.
  claim before submit(_, skips) { skips == skip_bad_rows }
  claim every submit(_, _) returned outcome {
    every row in outcome.skipped() { result.skipped.has(row) }
  }

  // Failed files are in order of name, whichever failed first.
  claim result.failed.strictly_sorted((a, b) => a.file < b.file)

  files = sources.find(named)
  var stock = Inventory.new()
  with Intake = mailbox.new() {
    (_, outcomes) = tasks.all(
      () => mailbox.serve(Intake, export => stock.add(export)),
      () => {
        outcomes =
          tasks.map(files, max_tasks: files_at_once, source => submit(source, skip_bad_rows))
        Intake.close()
        outcomes
      },
    )

    // These are in the order of `files`, which is sorted, whichever finished first.
    proof failures_keep_order(files, outcomes)
    failed = outcomes.filter_map(outcome => outcome.failure())
    if stock.file_count() + failed.size != files.size {
      panic("each file is either added or failed")
    }

    Report {
      scope,
      files_read: stock.file_count(),
      device_count: stock.device_count(scope),
      findings: stock.findings(scope),
      skipped: outcomes.flat_map(outcome => outcome.skipped()),
      failed,
    }
  }
}

proof fn failures_keep_order(files: [Source], outcomes: [Outcome]) {
  require files.strictly_sorted((a, b) => a.file.text() < b.file.text())
  require outcomes.size <= files.size
  require every i, outcome in outcomes {
    if outcome is :failed(failure) { failure.file == files[i].file.text() }
  }

  claim outcomes.filter_map(outcome => outcome.failure()).strictly_sorted((a, b) => a.file < b.file)
  claim every failure in outcomes.filter_map(outcome => outcome.failure()) {
    any i in 0..outcomes.size { failure.file == files[i].file.text() }
  }

  if outcomes.size > 0 { failures_keep_order(files, outcomes[..outcomes.size - 1]) }
}

// Returns a bad file's failure as a value, since failing would cancel the other files' tasks.
fn submit(source: Source, skip_bad_rows: Bool) -> Outcome {
  // Either the inventory gets just what was loaded, or it gets nothing and the file is named.
  claim before mailbox.call<Frozen<Export>, ()>(_, export, _) {
    last load returned loaded and export == loaded
  }

  claim if result is :failed(failure) {
    failure.file == source.file.text() and mailbox.call never called and load failed _
  }

  // The export that the inventory got is handed back, for its skipped rows.
  claim if result is :audited(export) {
    (any mailbox.call<Frozen<Export>, ()>(_, sent, _) returned _ { sent == export })
      and any load(_, skips) returned loaded { skips == skip_bad_rows and export == loaded }
  }

  // A file counts as audited only if it has a device or a skipped row to show for it.
  claim if result is :audited(export) { export.devices.size + export.skipped.size > 0 }

  name = source.file.text()
  logging.info("reading", [("file", "{name}")])
  export = Frozen.of(load(source, skip_bad_rows)) catch FailedFile(failure) {
    logging.error("failed", [("file", "{name}"), ("reason", "{failure.reason}")])
    return :failed(failure)
  }

  mailbox.call(Intake, export) catch _ { panic("the intake is open until every file is done") }
  logging.info("parsed", [("file", "{name}"), ("devices", "{export.devices.size}")])
  if not export.skipped.is_empty() {
    logging.warn("skipped bad rows", [("file", "{name}"), ("rows", "{export.skipped.size}")])
  }

  :audited(export)
}

// Other threads do both the reading and the parsing, so a slow or large file holds up no other.
fn load(source: Source, skip_bad_rows: Bool) -> Export {
  claim if succeeds { result.file == source.file.text() }
  claim if fails FailedFile(failure) { failure.file == source.file.text() }

  // A file isn't refused without cause, and one that might be a repeat is always refused.
  claim fails == (source.target is :unknown(_) or io.read_text failed _ or exports.parse failed _)

  // The result has all the rows that are parsed from the whole of this file.
  claim if succeeds {
    any io.read_text(path, _) returned text {
      path.display() == source.file.path().display()
        and result == exports.parse(source.file.text(), text, skip_bad_rows)
    }
  }

  name = source.file.text()
  if source.target is :unknown(reason) { fail FailedFile { file: name, reason } }

  text = cores.without_blocking(() => io.read_text(source.file.path())) catch e {
    match e {
      io.Error(problem) => fail FailedFile { file: name, reason: "{problem.reason}" }
      cores.Interrupted(_) => panic("nothing cancels a read, or gives it a deadline")
    }
  }

  parsed = cores.compute(() => exports.parse(name, text, skip_bad_rows))
  take parsed else panic("nothing cancels a parse, or gives it a deadline")
}
