// Works out which names on the command line lead to the same file. Reading a file twice would make
// every tag in it a duplicate, and skipping the wrong one would hide its faults.
import cli
import io
import logging
import system

// This leaves room for a few changes, each of which can spoil two rounds of looks.
const max_rounds = 8

pub data Source { file: cli.File, target: Target }

// What a name leads to. An inode alone doesn't identify a file, because one that an update frees is
// soon given to another export, and some network drives give every file the same one.
pub type Target =
  | file(io.Stat)
  | stream(device: Int, inode: Int)  // such as a pipe, whose time changes as it's filled
  | unknown(reason: Text)            // This might be a repeat, so it mustn't be read.

// Returns each file once, under its name that sorts first, so the order of the arguments doesn't
// matter.
pub fn find(named: [cli.File]) -> List<Source> {
  claim result.strictly_sorted((a, b) => a.file.text() < b.file.text())

  // A name is left out only for one that looked the same, and no two that are kept did.
  claim any settled(_) returned targets {
    targets.size == named.size
      and every i, file in named { is_covered(Source { file, target: targets[i] }, result) }
  }

  claim has_no_repeats(result)

  targets = settled(() => named.map(file => target_of(file.path())))
  without_repeats(List.filled_by(named.size, i => Source { file: named[i], target: targets[i] }))
}

spec fn is_covered(source: Source, kept: [Source]) -> Bool {
  any other in kept { is_same_file(source, other) }
}

spec fn has_no_repeats(kept: [Source]) -> Bool {
  every i in 0..kept.size {
    every j in 0..i { not is_same_file(kept[i], kept[j]) }
  }
}

spec fn is_same_file(a: Source, b: Source) -> Bool {
  a.file.text() == b.file.text() or (a.target == b.target and a.target is not :unknown(_))
}

// Two names of a file look different if it changes between the looks at them. So a target only
// counts if two rounds of looks agree on it.
fn settled(look_at_all: fn() -> List<Target>) -> List<Target> {
  var earlier = List<Target>(), later = look_at_all()
  for _ in 1..max_rounds {
    earlier = replace(edit later, look_at_all())
    if earlier == later { break }
  }

  List.filled_by(later.size, i => if earlier[i] == later[i] {
    later[i]
  } else {
    :unknown("it keeps changing")
  })
}

fn target_of(path: Path) -> Target {
  found = io.stat(path) catch problem { return :unknown("{problem.reason}") }
  stat = found else return :unknown("{system.FsError.missing}")
  if stat.kind == :file { :file(stat) } else { :stream(stat.device, stat.inode) }
}

fn without_repeats(sources: [Source]) -> List<Source> {
  claim result.strictly_sorted((a, b) => a.file.text() < b.file.text())
  claim every source in sources { is_covered(source, result) }
  claim has_no_repeats(result)

  var kept = List<Source>(), names = Set<Text>(), targets = Set<Target>()
  by_name = sources.sorted_by(source => source.file.text())
  for at, source in by_name {
    invariant every earlier in kept {
      names.has(earlier.file.text())
        and every later in by_name[at..] { earlier.file.text() <= later.file.text() }
    }

    invariant every done in by_name[..at] { is_covered(done, kept) }
    invariant has_no_repeats(kept)
    invariant every name in names {
      any earlier in kept { earlier.file.text() == name }
    }

    invariant every target: Target {
      targets.has(target)
        == (target is not :unknown(_) and any earlier in kept { earlier.target == target })
    }

    name = source.file.text()
    if names.has(name) or targets.has(source.target) {
      logging.warn("skipped a repeat", [("file", "{name}")])
      continue
    }

    names.add(name)
    if source.target is not :unknown(_) { targets.add(source.target) }
    kept.push(source)
  }

  kept
}
