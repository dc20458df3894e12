// Draws the whole sheet.
import ./canvas { Canvas }
import ./labels
import ./linework { ground_under }
import ./margins
import ./palette
import ./section { Section }
import ./sheet { Sheet }

pub fn draw(section: Section, sheet: Sheet) -> Canvas {
  site = section.cores.site
  var canvas = Canvas(sheet.width, sheet.height, palette.paper)
  canvas.shade(sheet.plot, at => {
    palette.fill_for(ground_under(section, sheet, at)).color_at(at, sheet.unit)
  })

  linework.draw_contacts(edit canvas, section, sheet)
  linework.trace_logged_edges(edit canvas, section, sheet)
  linework.draw_surface(edit canvas, site, sheet)
  if site.tunnel is some(tunnel) { linework.draw_tunnel(edit canvas, tunnel, sheet) }
  linework.draw_boreholes(edit canvas, site, sheet)
  linework.draw_faults(edit canvas, site, sheet)
  labels.draw(edit canvas, section, sheet)
  margins.draw(
    edit canvas,
    sheet,
    site.title else "RQD section",
    has_tunnel: site.tunnel is not none,
  )
  canvas
}
