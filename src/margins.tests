import ./site_file

expect ticks(0, 100, 17) == [0, 20, 40, 60, 80, 100]
expect ticks(-130, 130, 60) == [-100, 0, 100]
expect ticks(11, 24, 4.2) == [15, 20]
expect ticks(3, 4, 0.01) == [3, 4]

// The plot is 1,300 by 630 pixels, and the holes are 63 m deep.
fn note_for(metres_apart: Int) -> Text {
  log = "formation 0 63 Tuff"
  logged = site_file.parse("borehole A 0 0\n{log}\nborehole B {metres_apart} 0\n{log}")
  scale_note(Sheet(logged, 1600, 1000))
}

expect note_for(325) == "Lengths in metres. Vertical exaggeration 2.5x"
expect note_for(65) == "Lengths in metres. Horizontal exaggeration 2.0x"
