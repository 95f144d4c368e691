// The parts themselves, as they look at rest.
import ../rules/layout { extent }
import ../rules/parts { Part }

pub view Materials() {
  <defs>
    <radialGradient id="bronze" cx="0.38" cy="0.32" r="0.8">
      <stop offset="0" stop-color="#6b4f2a"/>
      <stop offset="0.6" stop-color="#3d2c18"/>
      <stop offset="1" stop-color="#241a10"/>
    </radialGradient>
    <linearGradient id="steel" x2="1" y2="1">
      <stop offset="0" stop-color="#465160"/>
      <stop offset="0.45" stop-color="#272e39"/>
      <stop offset="0.6" stop-color="#323b48"/>
      <stop offset="1" stop-color="#1c222b"/>
    </linearGradient>
    <linearGradient id="wood" x2="0" y2="1">
      <stop offset="0" stop-color="#33201a"/>
      <stop offset="0.25" stop-color="#6a4332"/>
      <stop offset="0.6" stop-color="#362119"/>
      <stop offset="1" stop-color="#1d120e"/>
    </linearGradient>
  </defs>
}

pub view Figure(part: Part) {
  (width, height) = extent(part.kind)

  <g class="figure {part.kind.name}" transform="translate({part.x} {part.y})">
    match part.kind {
      :string => <StringFigure half={width / 2.0}/>
      :gong => <GongFigure radius={width / 2.0}/>
      :plate => <PlateFigure width={width} height={height}/>
      :tube => <TubeFigure half={width / 2.0}/>
    }
  </g>
}

view StringFigure(half: F64) {
  <rect class="board" x={-half - 16.0} y="-22" width={2.0 * half + 32.0} height="44" rx="10"/>
  <line class="wire" x1={-half} x2={half}/>
  for i, left in [-half - 10.0, half] key i {
    <rect class="rim" fill="url(#wood)" x={left} y="-16" width="10" height="32" rx="3"/>
  }
}

view GongFigure(radius: F64) {
  <circle class="rim" fill="url(#bronze)" r={radius}/>
  for i, groove in [0.93, 0.78, 0.62, 0.46] key i {
    <circle class="groove" r={radius * groove}/>
  }
  <circle class="boss" fill="url(#bronze)" r={radius * 0.22}/>
}

view PlateFigure(width: F64, height: F64) {
  <rect
    class="board"
    x={-width / 2.0 - 7.0}
    y={-height / 2.0 - 7.0}
    width={width + 14.0}
    height={height + 14.0}
    rx="8"
  />
  <rect
    class="sheet"
    fill="url(#steel)"
    x={-width / 2.0}
    y={-height / 2.0}
    width={width}
    height={height}
    rx="2"
  />
}

view TubeFigure(half: F64) {
  <path class="rim" fill="url(#steel)" d="M{-half} -18l-17 11v14l17 11z"/>
  <rect fill="url(#wood)" x={-half} y="-20" width={2.0 * half} height="40"/>
  for i, band in [-half, 14.0 - half, half - 24.0] key i {
    <rect class="band" x={band} y="-21" width="5" height="42" rx="2"/>
  }
  <ellipse class="rim" fill="#0a0807" cx={half} rx="7" ry="21"/>
}
