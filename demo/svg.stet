// A small renderer, which turns a submitted block into SVG.
import markup
import patchblock { Area, Color, Pen }

const frame_width = 720
const frame_height = 230

pub fn draw(bytes: [u8]) -> Html {
  // Each push starts a new layer, and its pop wraps that and adds it to the layer below.
  var layer = List<Html>(), below = List<(Wrapper, List<Html>)>()
  for command in patchblock.replay(bytes) {
    match command {
      :rect(area, color) => layer.push(rectangle(area, css(color)))
      :image(area, _) => layer.push(rectangle(area, "gray"))  // The demo has no pictures.
      :text(pen, words) => layer.push(line(pen, words))
      :digits(pen, value, min_digits) =>
        layer.push(line(pen, patchblock.spell_digits(value, min_digits)))
      :push_offset(x, y) => below.push((:offset(x, y), layer.take()))
      :push_clip(area) => below.push((:clip(area), layer.take()))
      :pop => {
        (wrapper, outer) = below.pop() else panic("replay gives no pop without a push")
        group = wrapper.around(layer)
        layer = outer
        layer.push(group)
      }
    }
  }

  "{layer}"
}

type Wrapper = offset(i32, i32) | clip(Area)

fn Wrapper.around(self, inner: [Html]) -> Html {
  match self {
    :offset(x, y) => "<g transform='translate({x} {y})'>{inner}</g>"
    :clip(Area { x, y, width, height }) => {
      "<svg x='{x}' y='{y}' width='{width}' height='{height}' viewBox='{x} {y} {width} {height}'>{inner}</svg>"
    }
  }
}

fn rectangle(area: Area, fill: Str) -> Html {
  Area { x, y, width, height } = area
  "<rect x='{x}' y='{y}' width='{width}' height='{height}' fill='{fill}'/>"
}

fn line(pen: Pen, words: Str) -> Html {
  anchor = match pen.align {
    :left => "start"
    :center => "middle"
    :right => "end"
  }

  "<text x='{pen.x}' y='{pen.y}' font-size='{pen.size}' fill='{css(pen.color)}' text-anchor='{anchor}'>{words}</text>"
}

fn css(color: Color) -> Text { "#{Int(color.rgba).hex(8)}" }

// Puts frames one below another, each on a patch of grass.
pub fn stack(frames: [Html]) -> Html {
  grass = rectangle(Area { x: 0, y: 0, width: frame_width, height: frame_height }, "#2f7a45")
  step = frame_height + 10
  var placed = List<Html>()
  for index, frame in frames {
    placed.push(Wrapper.offset(0, i32(index * step)).around([grass, frame]))
  }

  """
    <svg xmlns="http://www.w3.org/2000/svg" width="{frame_width}" height="{frames.size * step}"
      font-family="sans-serif" font-weight="bold">{placed}</svg>
    """
}
