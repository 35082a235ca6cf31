// The table that ends every report, so that a test need only give the totals that aren't zero.

// Each pair has the old tracker's total, and then the new one's.
pub data Totals {
  measured: (Int, Int) = (0, 0),
  held: (Int, Int) = (0, 0),
  missing: (Int, Int) = (0, 0),
  in_sync: (Int, Int) = (0, 0),
  across_reset: (Int, Int) = (0, 0),
  across_dropout: (Int, Int) = (0, 0),
  backward: (Int, Int) = (0, 0),
  worst_error: (Text, Text) = ("0.0ms", "0.0ms"),
}

// Returns the table just as it has to be printed. It shares no code with the report.
pub fn Totals.printed(self) -> Text {
  // The errors are the widest cells of their columns.
  (old_width, new_width) = (@worst_error.0.size, @worst_error.1.size)
  rows = [
    ("Frames", cells(("old", "new"))),
    ("measured", cells(@measured)),
    ("held", cells(@held)),
    ("missing", cells(@missing)),
    ("in sync", cells(@in_sync)),
    ("blended across a reset", cells(@across_reset)),
    ("blended across a dropout", cells(@across_dropout)),
    ("moved backward", cells(@backward)),
    ("worst measured error", @worst_error),
  ]

  var text = ""
  for (title, (old_cell, new_cell)) in rows {
    text.add(
      "{title.pad_end(24)}  {old_cell.pad_start(old_width)}  {new_cell.pad_start(new_width)}\n"
    )
  }

  text
}

fn cells<T: Shown>(pair: (T, T)) -> (Text, Text) { ("{pair.0}", "{pair.1}") }
