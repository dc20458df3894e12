import random
import ./site { Formation, metres_text }
import ./site_file

const two_beds = """
  borehole A 0 100
  formation 0 20 Tuff
  formation 20 60 Basalt
  borehole B 100 100
  formation 0 30 Tuff
  formation 30 60 Basalt

  """

// A site, and the names that its picture has at the default size.
type Labeled { model: Section, layout: Sheet, labels: List<Label> }

fn Labeled.new(logs: Str) -> Labeled {
  logged = site_file.parse(logs)
  model = Section(logged)
  layout = Sheet(logged, 1600, 1000)
  Labeled { model, layout, labels: lay_out(model, layout) }
}

// Checks that no two names overlap, and that each formation's name is over that formation.
fn names_on(logs: Str) -> List<Text> {
  Labeled { model, layout, labels } = Labeled(logs)
  for i, label in labels {
    expect label.is_clear_of(labels[..i])
    if model.cores.site.formation_names.find(label.text) is some(formation) {
      expect linework.formation_under(model, layout, label.at) == Formation(formation)
    }
  }

  labels.map(label => label.text).sorted()
}

test "each formation is named on each side of a fault" {
  expect names_on(two_beds) == ["A", "B", "Basalt", "Tuff"]
  expect names_on(two_beds + "fault F 50 100 55 0")
    == ["A", "B", "Basalt", "Basalt", "F", "Tuff", "Tuff"]
}

test "close boreholes and a thin bed still get their names" {
  close = "borehole C 100.5 100\nformation 0 1 Peat\nformation 1 60 Tuff\n"
  expect names_on(two_beds.replace("0 20 Tuff", "0 1 Peat\nformation 1 20 Tuff") + close)
    == ["A", "B", "Basalt", "C", "Peat", "Tuff"]
}

test "two close faults have their names in the order of their lines" {
  upper = "fault Upper 0 70 400 75\n"
  lower = "fault Lower 0 68.5 400 73.5\n"
  holes = """
    borehole A 0 100
    formation 0 60 Granite
    run 0 20 80
    run 40 60 30
    borehole B 400 100
    formation 0 60 Granite
    """
  from_the_top = Labeled(each(upper + lower, lower + upper) + holes).labels
    .filter(label => label.color == Line.fault.color)
    .sorted_by(label => label.at.y)
  expect from_the_top.map(label => label.text) == ["Upper", "Lower"]
}

// Up to eight close faults that don't cross, named from the top down and listed in any order. They
// leave by a side, and may come out on a hillside, which puts their names at different chainages.
fn close_faults(seed: u64) -> (Text, List<Text>) {
  var rng = random.new(seed)
  side = [-1, 1][rng.below(2)]
  drop = rng.between(0, 60)
  var near = rng.between(85_000, 115_000), far = near - 1000 * (drop + rng.between(-5, 30))
  var names = List<Text>(), lines = List<Text>()
  for at in 0..rng.between(2, 8) {
    name = "F{at}" + "x".repeat(rng.below(9))
    points = ["0 {metres_text(near)}", "{400 * side} {metres_text(far)}"]
    first = rng.below(2)
    names.push(name)
    lines.push("fault {name} {points[first]} {points[1 - first]}\n")
    near -= rng.between(10, 4000)
    far -= rng.between(10, 4000)
  }

  rng.shuffle(edit lines)
  for (chainage, collar) in [(-20, 200), (0, 100), (400, 100 - drop)] {
    lines.push("borehole H{chainage} {chainage * side} {collar}\nformation 0 120 Tuff\n")
  }

  (lines.join(""), names)
}

test "of two faults' names that are one over the other, the upper is the upper line's" {
  set_time_limit(120s)
  var stacked = 0
  for seed in 0..200 {
    (logs, names) = close_faults(u64(seed))
    placed = Labeled(logs).labels
    boxes = names.filter_map(name => placed.first_where(label => label.text == name)?.box())
    for at, lower in boxes {
      for upper in boxes[..at] {
        if upper.right <= lower.left or lower.right <= upper.left { continue }
        expect (seed, upper.bottom <= lower.top) == (seed, true)
        stacked += 1
      }
    }
  }

  expect stacked > 1000
}

test "a stack stops inside the frame, and only the names that don't fit there overlap" {
  faults = List.filled_by(40, at => "fault F{at} 0 70.{at.zero_pad(2)} 1 70.{at.zero_pad(2)}\n")
  names = Labeled(two_beds + faults.reversed().join("")).labels
    .filter(label => label.color == Line.fault.color)
  expect names.map(label => label.text) == List.filled_by(40, at => "F{at}")
  expect names.all(label => label.box().top > 80)
  expect names.count(label => label.is_clear_of(names.filter(other => other.text != label.text)))
    == 17
}

test "faults that cross under their names still have them apart" {
  faults = "fault F 0 70 100 72\nfault G 0 72 100 70\nfault H 0 71 100 71"
  expect names_on(two_beds + faults).filter(name => name.size == 1) == ["A", "B", "F", "G", "H"]
}
