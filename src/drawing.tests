import shading
import ./canvas { center_of }
import ./inspection { Inspection }
import ./samples
import ./scales
import ./site { Point, Site }
import ./site_file

fn drawn(logs: Str) -> Inspection { Inspection(site_file.parse(logs)) }

fn Inspection.pixel(self, x: Int, y: Int) -> u32 { @color(center_of(x, y)) }

// These three take a chainage and an elevation in metres.
fn Inspection.color_at(self, chainage: Int, elevation: Int) -> u32 {
  @row(chainage, elevation, 1).keys()[0]
}

// The colors of a row of pixels that starts there.
fn Inspection.row(self, chainage: Int, elevation: Int, count: Size) -> Set<u32> {
  start = @position(Point { chainage: chainage * 1000, elevation: elevation * 1000 })
  Set.of(List.filled_by(count, i => @color(start + shading.vec2(F32(i), 0))))
}

fn Inspection.is_hatched(self, chainage: Int, elevation: Int) -> Bool {
  colors = @row(chainage, elevation, 24)
  colors.has(0xf2f2f2) and colors.has(0x9a9a9a)
}

const graded = """
  borehole A 0 100
  formation 0 10 Till
  formation 10 50 Shale
  run 10 50 0
  borehole B 100 90
  formation 0 10 Till
  formation 10 30 Shale
  run 10 30 100

  """

test "ground is colored by its class, and hatched where it has no source" {
  picture = drawn(graded)
  expect [10, 35, 65, 80, 95].map(chainage => picture.color_at(chainage, 65))
    == [0xd7302a, 0xfb9d59, 0xfee999, 0xabdda4, 0x4b97c9]
  expect picture.is_hatched(10, 95)                     // The till wasn't cored.
  expect picture.is_hatched(80, 53)                     // This is below the logs.
  expect picture.row(70, 98, 24) == Set.of([0xffffff])  // This is above the ground.
}

test "one rock on a hillside is colored in bands under the surface" {
  log = "formation 0 30 Granite\nrun 0 10 40\nrun 10 20 70\nrun 20 30 95\n"
  picture = drawn("borehole A 0 100\n{log}borehole B 200 150\n{log}")
  expect [4, 15, 27].map(depth => picture.color_at(40, 110 - depth))
    == [0xfb9d59, 0xfee999, 0x4b97c9]
  expect picture.is_hatched(100, 90)
}

test "depth runs down the picture, and chainage to the right" {
  layout = Sheet(site_file.parse(graded), 1600, 1000)
  expect layout.point_at(shading.vec2(150, 150)) == Point { chainage: 0, elevation: 100_000 }
  expect layout.point_at(shading.vec2(1450, 780)) == Point { chainage: 100_000, elevation: 50_000 }
}

test "the legend has each class's color, from worst to best" {
  picture = drawn(graded)
  expect [0, 1, 2, 3, 4].map(column => picture.pixel(130 + 230 * column, 914))
    == [0xd7302a, 0xfb9d59, 0xfee999, 0xabdda4, 0x4b97c9]
}

test "the surface and a contact are drawn as lines" {
  picture = drawn(graded)
  expect picture.color_at(50, 95) == 0x5b3a1a
  expect picture.row(49, 85, 26).has(0x1c1c1c)
  expect not picture.row(49, 75, 26).has(0x1c1c1c)
}

test "a seam that is thinner than a pixel still has its line" {
  log = "formation 0 40 Granite\nformation 40 40.03 Clay\nformation 40.03 100 Granite\n"
  picture = drawn("borehole A 0 100\n{log}borehole B 100 100\n{log}")
  at = picture.position(Point { chainage: each(10_000, 30_000, 90_000), elevation: 59_985 })

  expect picture.color(at) == 0x1c1c1c
}

test "a fault is drawn through the ground, with each side in its own hole's class" {
  picture = drawn(graded + "fault F 50 80 55 75")
  expect picture.color_at(40, 90) == 0x76107e and picture.color_at(75, 55) == 0x76107e
  expect picture.color_at(31, 99) == 0xffffff
  expect picture.color_at(59, 70) == 0xd7302a and picture.color_at(61, 70) == 0x4b97c9
}

test "a level fault is drawn, and so is an upright one" {
  picture = drawn(graded + "fault F 0 70 1 70\nfault G 20 0 20 1")
  expect picture.color_at(80, 70) == 0x76107e and picture.color_at(20, 60) == 0x76107e
}

test "a fault that misses the section changes nothing" {
  expect drawn(graded + "fault F 500 0 510 90").pixels == drawn(graded).pixels
}

test "a borehole's column shows a run that isn't interpolated, and one thinner than a pixel" {
  picture = drawn(graded + "run 0 4.97 80\nrun 4.97 4.98 5\nrun 4.98 9 80\nrun 30 35 30")
  expect picture.color_at(100, 57) == 0xfb9d59
  expect picture.color_at(100, 85) == 0xd7302a
  expect picture.color_at(0, 95) == 0xffffff
}

test "a borehole doesn't hide the poorer run of one that is right beside it" {
  redrilled = "borehole C 100.05 90\nformation 0 35 Shale\nrun 30 35 95"
  expect drawn(graded + "run 30 35 5\n" + redrilled).color_at(100, 57) == 0xd7302a
}

test "a fault's line doesn't hide the run that crosses it" {
  log = "formation 0 600 Granite\nrun 0 299 95\nrun 299 300.5 5\nrun 300.5 600 95\n"
  holes = "borehole A 0 0\n{log}borehole B 650 0\n{log}borehole C 1300 0\n{log}"
  expect drawn(holes + "fault F 650 -300 750 -310").row(640, -300, 20).has(0xd7302a)
}

test "a borehole doesn't hide a fault that runs down it" {
  expect drawn(graded + "fault F 0 0 0 1").color_at(0, 70) == 0x76107e
}

test "the longest and the shortest sections can be drawn" {
  logged = site_file.parse(
    each(
      """
        fault F -1000000 -100000 1000000 -99999
        borehole A -1000000 100000
        formation 0 1 Till
        formation 1 2 Shale
        formation 2 99999 Tuff
        formation 99999 100000 Shale
        borehole B 1000000 -100000
        formation 0 99998 Till
        formation 99998 100000 Shale
        """,
      "borehole A 0 0\nformation 0 0.001 Till\nborehole B 0.001 0\nformation 0 0.001 Tuff",
    )
  )
  expect draw(Section(logged), Sheet(logged, 800, 500)).width == 800
}

fn inspect(logged: Site, width: Int, height: Int) -> Inspection {
  picture = Inspection(logged, width, height)
  picture.check_all()
  scales.check_scales(picture)
  scales.check_legend(picture)
  picture
}

test "pictures of broken ground show their sites" {
  set_time_limit(120s)
  seed = each(0..16)
  _ = inspect(samples.broken(u64(seed)), 800 + seed * 137 % 500, 500 + seed * 59 % 300)
}

test "pictures of layered ground show their sites" {
  set_time_limit(120s)
  seed = each(0..8)
  picture = inspect(samples.layered(u64(seed)), 800 + seed * 211 % 500, 500 + seed * 83 % 300)
  picture.check_straight_contacts()
}

test "no run is hidden, however crowded the holes and the faults" {
  set_time_limit(120s)
  seed = each(0..12)
  picture = Inspection(samples.crowded(u64(seed)), 800 + seed * 173 % 900, 500 + seed * 97 % 500)
  picture.check_no_run_is_hidden()
}

test "very wide, very tall and large pictures show their sites" {
  set_time_limit(300s)
  (seed, width, height) = each((101, 8000, 500), (102, 800, 8000), (103, 2801, 1753))
  _ = inspect(samples.broken(u64(seed)), width, height)
}

const tunnel_color: u32 = 0x0a2fe0

test "a tunnel is an outline, behind the columns" {
  middle_hole = "borehole C 50 95\nformation 0 10 Till\nformation 10 40 Shale\nrun 10 40 0\n"
  picture = drawn(graded + middle_hole + "tunnel 8 10 65 60 65 90 59")
  for (chainage, elevation) in [(30, 65), (30, 73), (75, 62), (75, 70), (10, 69), (90, 63)] {
    expect picture.color_at(chainage, elevation) == tunnel_color
  }

  expect [65, 69, 73].all(elevation => picture.color_at(50, elevation) == 0xd7302a)
  expect picture.color_at(30, 69) == 0xd7302a
}

test "a tunnel is drawn through open air, and left open where it's cut off" {
  picture = drawn(graded + "tunnel 30 -20 97 120 97")
  expect picture.color_at(80, 97) == tunnel_color
  expect picture.color_at(80, 100) == 0xffffff and picture.color_at(100, 99) == 0xffffff
}

test "a tunnel that is a millimetre off the section isn't drawn" {
  tunnel = each(
    "8 -9 70 -0.001 70",
    "8 100.001 95 109 95",
    "8 0 100.001 100 100.001",
    "8 0 41.999 100 41.999",
  )
  plot_end = 1600 * 900 * 3
  expect drawn(graded + "tunnel {tunnel}").pixels[..plot_end] == drawn(graded).pixels[..plot_end]
}

test "the longest tunnel is drawn in its place on the shortest section" {
  holes = "borehole A 0 0\nformation 0 0.002 Till\nborehole B 0.002 0\nformation 0 0.002 Till\n"
  picture = drawn(holes + "tunnel 30 -50000 50000 50000 -50000")
  expect picture.pixel(475, 307) == tunnel_color and picture.pixel(1125, 622) == tunnel_color
  expect picture.pixel(475, 622) != tunnel_color
}

test "the legend has the tunnel only if the site does, and still has room for the longest note" {
  holes = "borehole A 0 100000\nformation 0 1 Till\nborehole B 0.001 -100000\nformation 0 1 Till\n"
  picture = drawn(holes + "tunnel 8 0 0 1 0")
  expect picture.pixel(820, 964) == tunnel_color and drawn(holes).pixel(820, 964) != tunnel_color
  expect every x in 1580..1600 {
    every y in 950..980 { picture.pixel(x, y) == 0xffffff }
  }
}

test "a tunnel adds its outline to the picture, and changes nothing else" {
  set_time_limit(120s)
  seed = each(0..12)
  logged = samples.broken(u64(seed))
  tunneled = Site { ..logged, tunnel: samples.tunnel_through(logged, u64(seed)) }
  width = 800 + seed * 137 % 500
  height = 500 + seed * 59 % 300
  picture = Inspection(tunneled, width, height)
  picture.check_tunnel(without: Inspection(logged, width, height))
  picture.check_no_run_is_hidden()
}
