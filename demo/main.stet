// Prints an animated SVG of six displays. `play` is the loop to copy, and `draw` is the part to
// replace with your own graphics.
import markup
import odometer { Cycle, Display, Frame, Options, Part, Widths }

// The frames are stacked like a strip of film, and `projector` pulls them past a window. Its
// numbers follow from these three.
const frame_time = 20ms
const frame_count = 350
const frame_pitch = 200
const projector: Html = `<style>.film { animation: play 7s steps(350) infinite } @keyframes play { to { transform: translateY(-70000px) } }</style>`

const line_height = 44.0
const baseline = 0.84  // In line heights below the top of the line.
const right_edge = 460.0

const widths = Widths {
  usual: 26.0,
  exceptions: Map.of_pairs([(",", 13.0), (".", 13.0), (":", 14.0)]),
}

// It ends on the value that it starts from, so that the picture can loop.
data Scene {
  title: Str,
  options: Options,
  first: List<Part>,
  updates: List<(Duration, List<Part>)>,
}

// This is what `Display(text)` and `set(text, now)` make of a text. If you only show plain values,
// call those.
fn plain(text: Str) -> List<Part> { [Part.number("", text)] }

fn score(quarter: Int, home: Int, away: Int) -> List<Part> {
  [
    Part.label("quarter", "Q{quarter} "),
    Part.number("home", "{home}"),
    Part.label("dash", "–"),
    Part.number("away", "{away}"),
  ]
}

fn scenes() -> List<Scene> {
  [
    Scene {
      title: "Price",
      options: Options { widths },
      first: plain("$998.50"),
      updates: [
        (500ms, plain("$999.99")),
        (2s, plain("$1,000.49")),
        (3500ms, plain("$1,240.49")),
        (5s, plain("$998.50")),
      ],
    },
    Scene {
      title: "Early values",
      options: Options { widths },
      first: plain("95"),
      updates: [
        (500ms, plain("99")),
        (700ms, plain("104")),
        (900ms, plain("131")),
        (3s, plain("87")),
        (3300ms, plain("112")),
        (5s, plain("95")),
      ],
    },
    Scene {
      title: "Full carrying",
      options: Options { widths, mode: :full_carry, duration: 1500ms },
      first: plain("41,000"),
      updates: [(500ms, plain("42,000")), (3s, plain("42,100")), (5s, plain("41,000"))],
    },
    Scene {
      title: "Flaps",
      options: Options { widths, mode: :flap(Cycle(" 0123456789")) },
      first: plain(" 9:58"),
      updates: [
        (500ms, plain(" 9:59")),
        (2s, plain("10:00")),
        (3500ms, plain("10:47")),
        (5s, plain(" 9:58")),
      ],
    },
    Scene {
      title: "Countdown",
      options: Options { widths },
      first: plain("2:02"),
      updates: [
        (1s, plain("2:01")),
        (2s, plain("2:00")),
        (3s, plain("1:59")),
        (4s, plain("1:58")),
        (5s, plain("1:57")),
        (6s, plain("2:02")),
      ],
    },
    Scene {
      title: "Scoreboard",
      options: Options { widths },
      first: score(3, 98, 99),
      updates: [
        (500ms, score(3, 98, 101)),
        (2s, score(4, 98, 101)),
        (3s, score(4, 100, 101)),
        (3300ms, score(4, 100, 104)),
        (5s, score(3, 98, 99)),
      ],
    },
  ]
}

fn play(scene: Scene) -> List<Html> {
  var display = Display.of_parts(scene.first, scene.options), pictures = List<Html>()
  for tick in 0..frame_count {
    now = tick * frame_time
    for (due, parts) in scene.updates {
      if now - frame_time < due <= now { display.set_parts(parts, now) }
    }

    pictures.push(on_film(tick, draw(display.frame(now))))
  }

  pictures
}

fn on_film(tick: Int, shapes: List<Html>) -> Html {
  "<g transform='translate(0 {tick * frame_pitch})'>{shapes}</g>"
}

table color_of(part: Str) -> Str {
  "home" => "#7cc4ff"
  "away" => "#ff8f80"
  else   => "#ffd479"
}

// Aligning the right edge keeps the ones in place while new digits come in on the left.
fn draw(frame: Frame) -> List<Html> {
  var shapes = List<Html>()
  for column in frame.columns {
    color = color_of(column.part)
    for glyph in column.glyphs {
      x = (right_edge - frame.width + glyph.x).to_fixed(1)
      y = ((baseline + glyph.y) * line_height).to_fixed(1)
      opacity = glyph.opacity.to_fixed(2)
      shapes.push(
        "<text x='{x}' y='{y}' fill='{color}' opacity='{opacity}'>{glyph.character}</text>"
      )
    }
  }

  shapes
}

fn main() {
  var rows = List<Html>()
  for row, scene in scenes() {
    // The inner svg clips the glyphs to one line.
    rows.push("""
      <svg y='{22 + 72 * row}' height='{line_height}'>
      <text x='20' y='28' font-size='16' fill='#9aa5b1'>{scene.title}</text>
      <g class='film'>{play(scene)}</g></svg>
      """)
  }

  picture: Html = """
    <svg xmlns='http://www.w3.org/2000/svg' width='480' height='448' font-family='sans-serif' font-size='42'>
    {projector}<rect width='480' height='448' fill='#16191f'/>{rows}</svg>
    """

  Console.print(picture.text())
}
