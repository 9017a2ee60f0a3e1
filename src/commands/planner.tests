// Checks the answers for the path planner in examples/, which README.md shows.
import server/scenarios { CommandResult }
import ./helpers { spotter }
import ./programs { bracket, planner }

// The words of the first row that starts with these.
fn row(report: Str, start: Str) -> Text {
  rows = report.lines().map(line => line.words().list().join(" "))
  rows.first_where(line => line.starts_with(start)) else ""
}

test "it finds the waste that was planted in the path planner" with scenarios {
  report = spotter("report p.asm -i job", planner, bracket).stdout
  expect row(report, "distance").starts_with("distance 46,575 46,199 4,541,370 89.2%")
  expect row(report, "outline_length").starts_with("outline_length 24 20")  // There are 4 radii.
  expect row(report, "print").ends_with("never: does I/O")
  expect row(report, "feed_rate variable") == "feed_rate variable heat 23 1,181 22 heat: 20 -> 21"
}

test "it says what heat and pierces cost the path planner" with scenarios {
  report = spotter("report p.asm -i job --overlook heat,pierces", planner, bracket).stdout
  expect report.lines()[2] == "Overlooking heat, pierces would make that 4,871,594 steps (95.7%)."
}

test "heat and pierces gain 28,302 steps if feed_rate reads both" with scenarios {
  source = planner.replace("fn feed_rate()\n", "fn feed_rate()\n  seen = word[pierces]\n")
  lines = spotter("report p.asm -i job --overlook heat,pierces", source, bracket).stdout.lines()
  expect lines[1] == "Remembering results would skip 4,843,314 steps (95.1%)."
  expect lines[2] == "Overlooking heat, pierces would make that 4,871,616 steps (95.7%)."
}

test "it tries three caches on the path planner" with scenarios {
  expected = """
    The run took 5,092,112 steps and 148,538 finished calls.
    With these caches it would take 1,090,272 steps (21.4%).

    Caches
    function        lookups    hits    skipped  lookup cost  dropped     peak      worth
    distance         23,299  21,650  2,125,866      326,186    1,576  2.0 KiB  1,799,680
    tour_length       2,025   1,012  2,448,416      299,700    1,010    888 B    194,352
    outline_length       24      20     53,540           96        0     32 B     53,444

    """

  seven = "distance,between,square_root,tour_length,outline_length,corner,sine"
  expect spotter("try distance=2K,tour_length=1K,outline_length p.asm -i job", planner, bracket)
    == CommandResult { stdout: expected }
  expect row(spotter("try {seven} p.asm -i job", planner, bracket).stdout, "between")
    .ends_with(" -6,608")
}
