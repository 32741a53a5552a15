// The picture of a finished card. Its colors and fonts are attributes, and not styles, so that it
// looks the same when it's saved as a file.
import random
import ./design { Colors, Design, fitted_size }
import ./lace { Lace }
import ./layout
import ./paper { Paper }
import ./sheet { Cell }
import ./snowflake { Snowflake }
import ./tiles { capital_at }

pub const width = 600.0
pub const height = 840.0

data Speck { x: F64, y: F64, size: F64 }

const specks: List<Speck> = scatter_specks()

fn scatter_specks() -> List<Speck> {
  var chance = random.new(6)
  List.filled_by(90, _ => Speck {
    x: 30.0 + 540.0 * chance.float(),
    y: 30.0 + 590.0 * chance.float(),
    size: 0.6 + 1.5 * chance.float(),
  })
}

pub view Card(paper: Paper, look: Design) {
  <svg
    id="card"
    viewBox="0 0 {width} {height}"
    role="img"
    aria-label="A card with a lacy snowflake. {look.greeting} {look.signature}"
    font-family="'Iowan Old Style', 'Palatino Linotype', Palatino, Georgia, 'Liberation Serif', serif"
    text-anchor="middle"
  >
    <Backdrop colors={look.colors}/>
    <Cutout paper={paper} colors={look.colors}/>
    <Wording paper={paper} look={look}/>
  </svg>
}

view Backdrop(colors: Colors) {
  <radialGradient id="glow" cx="0.5" cy="0.4" r="0.7">
    <stop offset="0" stop-color={colors.glow}/>
    <stop offset="1" stop-color={colors.shade}/>
  </radialGradient>
  <rect width={width} height={height} fill="url(#glow)"/>
  <g fill={colors.lace} opacity="0.3">
    for i, speck in specks key i { <circle cx={speck.x} cy={speck.y} r={speck.size}/> }
  </g>
  <g fill="none" stroke={colors.trim} opacity="0.7">
    <rect x="16" y="16" width={width - 32.0} height={height - 32.0} stroke-width="1.5"/>
    <rect x="22" y="22" width={width - 44.0} height={height - 44.0} stroke-width="0.5"/>
  </g>
}

view Cutout(paper: Paper, colors: Colors) {
  live flake = Snowflake(paper)

  // A small snowflake is enlarged, but still looks smaller than one with more reach.
  live scale = 10.0 / F64(@flake.reach() + 3)

  <g transform="translate(300 330) scale({@scale})" fill={colors.lace}>
    <LacePaths paper={paper} color={colors.lace}/>
    <g id="lace-letters" fill={colors.shade} font-size="13" font-weight="bold">
      for i, cell in @flake.cells key i {
        center = layout.center(cell)
        <text x={center.x} y={center.y} dy="0.35em">{capital_at(paper.wedge, cell) else ""}</text>
      }
    </g>
    <Scraps kept={@flake.cells}/>
  </g>
}

// The preview draws this too, so it's just what the scissors would leave.
pub view LacePaths(paper: Paper, color: Literal) {
  live shapes = Lace(paper)

  <g fill={color}>
    <path id="threads" d={@shapes.threads} stroke={color} stroke-width="1.2"/>
    <path id="ribs" d={@shapes.ribs} stroke={color} stroke-width="5.5"/>
    <path d={@shapes.frost}/>
    <path id="beads" d={@shapes.beads}/>
  </g>
}

// These show only while the snipping is animated. The cells that were cut fall, and the rest fade
// to uncover the lace.
view Scraps(kept: [Cell]) {
  // They don't follow an adjustment, since a scrap that changed its class would be animated again.
  var first_kept: List<Cell> = kept

  for i, cell in sheet.cells key i {
    <path
      class={if @first_kept.has(cell) { "trimmed" } else { "falling" }}
      d={layout.tile(cell)}
      opacity="0"
      style.--ring={cell.ring()}
      style.--drift={i * 7 % 11 - 5}
    />
  }
}

view Wording(paper: Paper, look: Design) {
  <g id="wording" fill={look.colors.lace}>
    <text
      x="300"
      y={if look.signature.is_blank() { 680 } else { 662 }}
      font-size={fitted_size(look.greeting, 520.0, 46.0)}
      font-style="italic"
    >
      {look.greeting}
    </text>
    <text x="300" y="700" font-size={fitted_size(look.signature, 520.0, 21.0)}>
      {look.signature}
    </text>
    for i, line in design.word_lines(paper) key i {
      <text x="300" y={740 + 21 * i} font-size="14" letter-spacing="1" fill={look.colors.trim}>
        {line}
      </text>
    }
    <text x="300" y="796" font-size="15" font-style="italic" opacity="0.8">
      {design.summary(paper)}
    </text>
  </g>
}
