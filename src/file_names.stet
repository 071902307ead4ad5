// The names of the five files that a job saves.
import ./inks { Ink }

pub const preview_name = "preview.ppm"

pub fn plate_name(ink: Ink) -> Text { "{ink.name}.svg" }

pub fn all() -> List<Text> { Ink.all.map(plate_name) + [preview_name] }
