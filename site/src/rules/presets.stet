// Instruments to start from.
import ../physics/hands { Exciter }
import ./instrument { Instrument, Joint, Place }
import ./parts { Part, PartId }
import ./shapes { Spot, Thousandths }

pub table Preset | title: Str                | exciter: Exciter {
  gong_string    | "Gong on a guitar string" | :mallet
  twins          | "Tug of war"              | :mallet
  bell_pipe      | "Bell clarinet"           | :breath
  halo           | "Cello with a halo"       | :bow
  chain          | "Scrapyard gamelan"       | :mallet
  empty          | "Empty bench"             | :mallet
}

pub table what_to_try(preset: Preset) -> Str {
  :gong_string => "Strike the string, and the gong answers. The loose tube stays silent."
  :twins       => "Strike either string, and watch the note cross to its twin and come back."
  :bell_pipe   => "Blow near the tube's closed end, then stop. The metal goes on singing."
  :halo        => "Hold the bow near the middle string's left end, and three partners join in."
  :chain       => "Strike anything. The springs are stiff, so each part colors all the others."
  :empty       => "Add two parts, and join them with a spring."
}

pub fn Preset.build(self) -> Instrument {
  var design = Instrument()
  for part in parts_of(self) { design.put(part) }
  for joint in joints_of(self) {
    if not design.join(joint) { panic("a preset's joints fit its parts") }
  }

  design
}

fn parts_of(preset: Preset) -> List<Part> {
  match preset {
    :gong_string => [
      Part(0, :string, x: 280, y: 140),
      Part { ..Part(1, :gong, x: 770, y: 270), note: 45 },
      Part(2, :tube, x: 290, y: 440),
    ]
    :twins => [
      Part { ..Part(0, :string, x: 360, y: 170), note: 52, ring: 120 },
      Part { ..Part(1, :string, x: 640, y: 410), note: 52, ring: 120 },
    ]
    :bell_pipe => [
      Part(0, :tube, x: 240, y: 290),
      Part(1, :gong, x: 760, y: 150),
      Part { ..Part(2, :plate, x: 620, y: 435), note: 76, cents: 2, ring: 120 },
    ]
    :halo => [
      Part { ..Part(0, :string, x: 270, y: 290), note: 48, ring: 30 },
      Part { ..Part(1, :string, x: 560, y: 80), note: 55, ring: 120 },
      Part { ..Part(2, :string, x: 560, y: 500), note: 60, ring: 120 },
      Part { ..Part(3, :plate, x: 820, y: 290), note: 60, ring: 120 },
    ]
    :chain => [
      Part { ..Part(0, :gong, x: 160, y: 160), note: 43 },
      Part { ..Part(1, :plate, x: 370, y: 440), note: 55 },
      Part { ..Part(2, :gong, x: 600, y: 160), note: 62 },
      Part { ..Part(3, :plate, x: 840, y: 440), note: 67 },
    ]
    :empty => []
  }
}

fn joints_of(preset: Preset) -> List<Joint> {
  match preset {
    :gong_string => [Joint { from: on(0, 850), to: on(1, 40, y: 420), stiffness: 8 }]
    :twins => [Joint { from: on(0, 818), to: on(1, 182), stiffness: 3 }]
    :bell_pipe => [
      Joint { from: on(0, 400), to: on(1, 30), stiffness: 2 },
      Joint { from: on(0, 667), to: on(2, 450, y: 450), stiffness: 4 },
    ]
    :halo => [
      Joint { from: on(0, 830), to: on(1, 250), stiffness: 4 },
      Joint { from: on(0, 750), to: on(2, 200), stiffness: 4 },
      Joint { from: on(0, 920), to: on(3, 300, y: 400), stiffness: 6 },
    ]
    :chain => [
      Joint { from: on(0, 880, y: 750), to: on(1, 280, y: 300), stiffness: 11 },
      Joint { from: on(1, 760, y: 340), to: on(2, 150, y: 800), stiffness: 12 },
      Joint { from: on(2, 920, y: 700), to: on(3, 330, y: 280), stiffness: 12 },
    ]
    :empty => []
  }
}

fn on(part: PartId, x: Thousandths, y: Thousandths = 500) -> Place {
  Place { part, spot: Spot { x, y } }
}

expect Preset.all.map(preset => preset.build().joints.size) == [1, 1, 2, 3, 3, 0]
