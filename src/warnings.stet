// Says what the site file has that the section leaves out.
import ./section { Section }

pub fn about(section: Section) -> List<Text> { section.cores.warnings() }
