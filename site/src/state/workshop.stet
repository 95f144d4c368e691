// The design that's on the bench.
import ../rules/presets { Preset }

pub var design = Preset.gong_string.build()
