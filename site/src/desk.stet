// The breakdown that's open, and all that follows from it.
import ./rules/breakdown { Breakdown }
import ./rules/report { Report }
import ./rules/sample { sample }
import ./rules/scenes { read_scenes }

pub var breakdown: Breakdown = sample()

// This step spares the scenes from being read again at every highlight.
live script = @breakdown.script
pub live title = @script.title()
pub live scenes = read_scenes(@script)
pub live report = Report(@breakdown, @scenes)
