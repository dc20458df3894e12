import ./site { metres_text }
import ./site_file

// Each stretch as its two ends, its rating, its lowest RQD, its formations and its faults.
fn scheduled(text: Str) -> List<Text> {
  logs = site_file.parse(text)
  stretches_of(Section(logs), logs.tunnel else panic("it has one")).map(stretch => {
    rating = if stretch.rating is :rock(class) { "{class}" } else { "{stretch.rating}" }
    faults = stretch.faults.map(fault => "{logs.fault_name(fault)}")
    var words = [metres_text(stretch.from), metres_text(stretch.to), rating] + faults
    if stretch.lowest_rqd is some(rqd) { words.push("{rqd}") }
    (words + stretch.formations.map(formation => "{logs.formation_name(formation)}")).join(" ")
  })
}

// Two holes with the same log, 10 m apart on level ground at an elevation of 100 m.
fn level(log: Str) -> Text { "borehole A 0 100\n{log}\nborehole B 10 100\n{log}\n" }

const tuff = "formation 0 20 Tuff\nrun 0 20 80"

fn with_seam(top: Str, bottom: Str, seam_run: Str) -> Text {
  level("""
    formation 0 {top} Tuff
    formation {top} {bottom} Clay
    formation {bottom} 20 Tuff
    run 0 {top} 80
    run {bottom} 20 95
    {seam_run}
    """)
}

test "one poor point gives its class to the slice, even at the floor or the crown" {
  logs = with_seam("10", "10.001", "run 10 10.001 5")
  expect scheduled(logs + "tunnel {each("5", "2.5")} 0 87.5 10 87.5")
    == ["0 10 very_poor 5 Tuff Clay"]
  expect scheduled(logs + "tunnel 5 0 90 10 90") == ["0 10 very_poor 5 Tuff Clay"]
  expect scheduled(logs + "tunnel 2.495 0 87.505 10 87.505") == ["0 10 very_poor 5 Tuff Clay"]
}

test "one hatched point makes the slice unknown, unless it's thin enough to be missed" {
  // The crown is 8 m deep, which is 3 m of the 10 from the middle of one run to that of the other.
  tunnel = "tunnel 5 0 87 10 87"
  expect scheduled(with_seam("10.001", "10.011", "") + tunnel) == ["0 10 unknown 84 Tuff Clay"]
  expect scheduled(with_seam("10.001", "10.01", "") + tunnel) == ["0 10 good 84 Tuff"]
}

test "a floor on the surface is in the ground, and one a millimetre up is in open air" {
  logs = level(tuff) + "fault F 0 102 1 102\n"
  expect scheduled(logs + "tunnel 5 0 100 10 100") == ["0 10 good F 80 Tuff"]
  expect scheduled(logs + "tunnel 5 0 100.001 10 100.001") == ["0 10 open_air"]
}

test "ground below the holes is hatched" {
  expect scheduled(level(tuff) + "tunnel 5 0 80 10 80") == ["0 10 unknown 80 Tuff"]
  expect scheduled(level(tuff) + "tunnel 5 0 -80 10 -80") == ["0 10 unknown"]
}

test "a point on a fault is left out, and a slice with no other is unknown" {
  log = "formation 0 20 Tuff\nrun 0 10 80\nrun 10 20 95"
  expect scheduled(level(log) + "fault F 0 90 1 90\ntunnel 5 0 87 10 87") == ["0 10 good F 80 Tuff"]
  expect scheduled(level(tuff) + "fault F 4.5 0 4.5 1\ntunnel 5 0 87 10 87")
    == ["0 4 good 80 Tuff", "4 5 unknown F", "5 10 good 80 Tuff"]
  expect scheduled(level(tuff) + "fault F 0 100 1 100\ntunnel 5 0 100 10 100") == ["0 10 unknown F"]
}

test "past the outer holes a slice is unknown at any height, and still has its faults" {
  expect scheduled(level(tuff) + "fault F 12.5 0 12.5 1\ntunnel 5 9 200 14 200")
    == ["9 10 open_air", "10 12 unknown", "12 13 unknown F", "13 14 unknown"]
}

test "a slice whose middle is at an outer hole isn't past it" {
  expect scheduled(level(tuff) + "tunnel 5 -0.001 90 0 90 10 90 10.001 90")
    == ["-0.001 0 unknown", "0 10.001 good 80 Tuff"]
}

test "a tunnel may stand on the highest floor" {
  expect scheduled(level(tuff) + "tunnel 30 0 100000 10 100000") == ["0 10 open_air"]
}
