// Why a row, or a whole file, isn't audited.

// With --skip-bad-rows this is listed as skipped. Otherwise it fails its file.
pub data BadRow { file: Text, line: Size, reason: Text }

// None of this file's rows is audited or listed as skipped.
pub data FailedFile { file: Text, reason: Text }

pub fn FailedFile.at_line(file: Str, line: Size, reason: Str) -> FailedFile {
  FailedFile { file, reason: "line {line}: {reason}" }
}
