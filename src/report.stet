// What the technician reads.
import ./canvas
import ./coverage { Coverage, Tally }
import ./patches { Patch }
import ./plan { Plan }
import ./space { Vector }

pub fn text(map: Coverage, tally: Tally, max_listed: Size) -> Text {
  require tally.mapped > 0
  claim result.starts_with(
    if tally.unseen != 0 {
      "Some spots were missed.\n"
    } else if tally.coarse != 0 {
      "Some spots are too coarse.\n"
    } else {
      "Every spot was seen.\n"
    }
  )

  var report = if tally.unseen != 0 {
    "Some spots were missed.\n"
  } else if tally.coarse != 0 {
    "Some spots are too coarse.\n"
  } else {
    "Every spot was seen.\n"
  }

  seen_share = seen_hundredths(tally.seen, tally.mapped)
  report.add("mapped: {pixels(tally.mapped)}\n")
  report.add("seen:   {pixels(tally.seen)} ({percent(seen_share)})\n")
  report.add("unseen: {pixels(tally.unseen)} ({percent(10_000 - seen_share)})\n")
  if map.required is not none { report.add("coarse: {pixels(tally.coarse)}\n") }

  unmapped = map.layout.unmapped_triangles
  if unmapped > 0 {
    report.add(
      "not checked: {unmapped.with_noun("triangle", "triangles")} with no area in the layout\n"
    )
  }

  if tally.unseen > 0 {
    report.add(patch_list("unseen", patches.find(map, canvas.unseen), max_listed))
  }

  if tally.coarse > 0 {
    report.add(patch_list("coarse", patches.find(map, canvas.coarse), max_listed))
  }

  report
}

// This follows the rest of the report.
pub fn plan_line(found: Plan) -> Text {
  photos = found.poses.size.with_noun("photo", "photos")
  "\nplan: {photos}, leaving {pixels(found.left)} unseen or coarse\n"
}

fn patch_list(kind: Str, found: [Patch], max_listed: Size) -> Text {
  var list = "\n{found.size.with_noun("{kind} patch", "{kind} patches")}, largest first:\n"
  listed = found.first_items(max_listed)
  for patch in listed {
    list.add("  {pixels(patch.pixels)} at {triple(patch.position)}, facing {triple(patch.normal)},")
    list.add(" in columns {patch.left}-{patch.right} and rows {patch.top}-{patch.bottom}\n")
  }

  rest = found[listed.size..]
  if not rest.is_empty() {
    list.add("  and {rest.size} more, with {pixels(rest.sum(patch => patch.pixels))} in all\n")
  }

  list
}

fn pixels(count: Int) -> Text { count.with_noun("pixel", "pixels") }

// Adding 0 turns -0 into 0.
fn triple(vector: Vector) -> Text {
  parts = [vector.x, vector.y, vector.z].map(part => (part.round_to(2) + 0.0).to_fixed(2))
  "({parts.join(", ")})"
}

// In hundredths of a percent. This rounds down, so that a small gap never reads as 100%.
fn seen_hundredths(seen: Int, mapped: Int) -> Int {
  require 0 <= seen <= mapped, mapped > 0
  claim (result == 10_000) == (seen == mapped)

  seen * 10_000 / mapped
}

fn percent(hundredths: Int) -> Text { "{hundredths / 100}.{(hundredths % 100).zero_pad(2)}%" }

expect percent(seen_hundredths(999_999, 1_000_000)) == "99.99%"
expect percent(seen_hundredths(1, 2000)) == "0.05%"
