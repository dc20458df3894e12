// Draws the whole sheet.
import shading { Vec2 }
import ./canvas { Canvas }
import ./margins
import ./palette
import ./section { Ground, Section }
import ./sheet { Sheet }

pub fn draw(section: Section, sheet: Sheet) -> Canvas {
  var canvas = Canvas(sheet.width, sheet.height, palette.paper)
  canvas.shade(sheet.plot, at => {
    palette.fill_for(ground_under(section, sheet, at)).color_at(at, sheet.unit)
  })

  margins.draw(edit canvas, sheet, section.cores.site.title else "RQD section")
  canvas
}

fn ground_under(section: Section, sheet: Sheet, at: Vec2) -> Ground {
  if sheet.point_at(at) is some(point) { section.ground_at(point) } else { :outside }
}
