// Invisible characters and no-break spaces, which come with text that's pasted.
import random
import server/scenarios { run_command, write_file }
import ../main { play }
import ../model { Steps, Typos }
import ../samples { export, invisible }

test "pasted characters don't hide a duplicate, but a real space still counts" with scenarios {
  play(() => {
    write_file("ams.csv", export([
      "AMS,R1,A-1,1,1,front,full",
      "AMS,R1,\u{202a}B-2\u{202c},2,1,front,full",
      "AMS,R1,C\u{a0}3,3,1,front,full",
      "AMS,R1,D 4,4,1,front,full",
    ]))
    write_file("fra.csv", export([
      "FRA,R7,A-1\u{200e},1,1,front,full",
      "FRA,R7,B\u{ad}-\u{200b}2,2,1,front,full",
      "FRA,R7,C 3,3,1,front,full",
      "FRA,R7,D4,4,1,front,full",
    ]))
    ran = run_command("ams.csv fra.csv")
    expect ran.stdout == """
      Duplicate tag A-1
        site AMS, rack R1, line 2 of ams.csv: A-1, U1 front, full depth
        site FRA, rack R7, line 2 of fra.csv: A-1, U1 front, full depth

      Duplicate tag B-2
        site AMS, rack R1, line 3 of ams.csv: B-2, U2 front, full depth
        site FRA, rack R7, line 3 of fra.csv: B-2, U2 front, full depth

      Duplicate tag C 3
        site AMS, rack R1, line 4 of ams.csv: C 3, U3 front, full depth
        site FRA, rack R7, line 4 of fra.csv: C 3, U3 front, full depth

      Audited 8 devices in 2 files: 3 duplicate tags, 0 overlaps, 0 face mismatches.

      """
    expect ran.exit_code == 1
  })
}

test "pasted characters count for nothing in a heading, any cell or --site" with scenarios {
  play(() => {
    write_file(
      "ams.csv",
      """
        site,\u{200e}rack,asset_tag,position,height,face,depth
        AMS,R1,A-1,10,2,front,full
        AMS\u{200f} ,\u{200e} R1,N/\u{ad}A,1\u{200e}1,1,re\u{2069}ar,half\u{61c}
        \u{200e},,,,,,
        AMS,R01,A-3,10,2,front,full

        """,
    )
    ran = run_command("--site '\u{200e}am\u{2066}s' ams.csv")
    expect ran.stdout == """
      Overlapping devices
        site AMS, rack R1, line 2 of ams.csv: A-1, U10-U11 front, full depth
        site AMS, rack R1, line 3 of ams.csv: no tag, U11 rear, half depth

      Audited 3 devices at site ams in 1 file: 0 duplicate tags, 1 overlap, 0 face mismatches.

      """
    expect ran.exit_code == 1
  })
}

// Puts invisible characters anywhere in the text, and makes some of its spaces no-break ones.
fn pasted(text: Str, edit rng: random.Rng) -> Text {
  marks = invisible.char_list()
  var chars = text.char_list().map(c => if c == ' ' and rng.below(2) == 0 { '\u{a0}' } else { c })
  for _ in 0..rng.below(3) {
    chars.insert(rng.below(chars.size + 1), marks[rng.below(marks.size)])
  }

  chars.map(c => "{c}").join("")
}

// The text of a quoted cell is inside its quotes.
fn pasted_cell(cell: Str, edit rng: random.Rng) -> Text {
  if cell != `""""` { return pasted(cell, edit rng) }
  "\"{pasted(`"`, edit rng).replace(`"`, `""`)}\""
}

test "pasted characters never change the report" (steps: Steps, typos: Typos, seed: u64)
    with scenarios {
  rows = model.with_typos(model.rows_of(steps), typos)
  play(() => {
    // The sites get a space and a separate accent, and each file gets some blank rows.
    site = "Zu\u{308}rich 2"
    texts = model.File.all.map(file => {
      (file.name, "\n{model.file_text(rows, file).replace("ams", site)}\n ,,N/A\n")
    })

    var rng = random.new(seed)
    for (file, text) in texts { write_file(file, text) }
    whole = run_command("a b c")
    at_site = run_command("--skip-bad-rows --site '{site}' a b c")
    for (file, text) in texts {
      lines =
        text.lines().map(line => line.split(',').map(cell => pasted_cell(cell, edit rng)).join(","))
      write_file(file, lines.join("\n"))
    }

    ran = run_command("a b c")
    expect (ran.stdout, ran.exit_code) == (whole.stdout, whole.exit_code)
    ran_at_site = run_command("--skip-bad-rows --site '{pasted(site, edit rng)}' a b c")
    expect (ran_at_site.stdout, ran_at_site.exit_code) == (at_site.stdout, at_site.exit_code)
  })
}
