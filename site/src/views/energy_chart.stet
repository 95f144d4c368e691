// A chart of where the energy has been. It stops when the instrument does.
import ../drawing/colors { color_of }
import ../drawing/paths
import ../drawing/stream
import ../rules/parts { max_parts }
import ../state/engine

pub view EnergyChart() {
  var moments = List<List<F64>>()

  task record {
    run while not engine.is_at_rest

    // Each moment has a set time, so that late timers don't add up.
    var due = Clock.monotonic()
    loop {
      @moments.push(List.filled_by(max_parts, part => engine.levels.in_part(part)))
      if @moments.size > stream.moments_shown { _ = @moments.remove(0) }
      due += 50ms
      await sleep(max(0s, due - Clock.monotonic()))
    }
  }

  <section class="strip">
    <h2>"Who held the energy, over the last 7 seconds of sound"</h2>
    <svg
      class="stream"
      viewBox="0 -38 {stream.width} 76"
      preserveAspectRatio="none"
      role="img"
      aria-label="Each part's share of the energy over time"
    >
      if @moments.is_empty() {
        <text x={stream.width / 2.0} y="4">"Nothing has been played yet."</text>
      } else {
        <line x2={stream.width}/>
      }
      for part in 0..max_parts {
        if @moments.all(energies => energies[part] == 0.0) { continue }
        <path d={paths.through(stream.band(@moments, part))} fill="{color_of(part)}"/>
      }
    </svg>
  </section>
}
