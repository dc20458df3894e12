// Writes the schedule as two tables, with tabs between their columns.
import ./schedule { Rating, Stretch }
import ./site { Site, metres_text }

pub fn write(logs: Site, stretches: [Stretch]) -> Text {
  var text = "From\tTo\tLength\tClass\tLowest RQD\tFormations\tFaults\n"
  for stretch in stretches { text.add(row(logs, stretch)) }

  text.add("\nClass\tLength\n")
  for rating in schedule.ratings {
    text.add("{title_of(rating)}\t{metres_text(schedule.total_length(stretches, rating))}\n")
  }

  text
}

fn row(logs: Site, stretch: Stretch) -> Text {
  cells: List<Text> = [
    metres_text(stretch.from),
    metres_text(stretch.to),
    metres_text(stretch.length()),
    title_of(stretch.rating),
    stretch.lowest_rqd.map(rqd => "{rqd}") else "",
    stretch.formations.map(formation => logs.formation_name(formation)).join("; "),
    stretch.faults.map(fault => logs.fault_name(fault)).join("; "),
  ]
  cells.map(cell => if cell.is_empty() { "-" } else { cell }).join("\t") + "\n"
}

table title_of(rating: Rating) -> Str {
  :rock(class) => class.title
  :unknown     => "Unknown"
  :open_air    => "Open air"
}
