// What the technician reads.
import ./coverage { Coverage, Tally }

pub fn text(map: Coverage, tally: Tally) -> Text {
  require tally.mapped > 0

  var report = if tally.unseen == 0 {
    "Every spot was seen.\n"
  } else {
    "Some spots were missed.\n"
  }

  seen_share = seen_hundredths(tally.seen, tally.mapped)
  report.add("mapped: {tally.mapped} pixels\n")
  report.add("seen:   {tally.seen} pixels ({percent(seen_share)})\n")
  report.add("unseen: {tally.unseen} pixels ({percent(10_000 - seen_share)})\n")

  unmapped = map.layout.unmapped_triangles()
  if unmapped > 0 {
    report.add(
      "not checked: {unmapped.with_noun("triangle", "triangles")} with no area in the layout\n"
    )
  }

  report
}

// In hundredths of a percent. This rounds down, so that a small gap never reads as 100%.
fn seen_hundredths(seen: Int, mapped: Int) -> Int {
  require 0 <= seen <= mapped, mapped > 0
  claim (result == 10_000) == (seen == mapped)

  seen * 10_000 / mapped
}

fn percent(hundredths: Int) -> Text { "{hundredths / 100}.{(hundredths % 100).zero_pad(2)}%" }

expect percent(seen_hundredths(999_999, 1_000_000)) == "99.99%"
expect percent(seen_hundredths(1, 2000)) == "0.05%"
