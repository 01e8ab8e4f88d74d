import ./grid { place_count }
import ./land { Inches, Land, Patch }

pub fn prairie(grass: Inches) -> Land { [Patch { grass }; place_count] }
