// The short label that hangs on a basket in the orchard.
import ./fitting
import ./harvest { Crop }
import ./labels { Label, Trait }
import ./sawyer { sawyer }
import ./scene { Scene }

type Mark = favorite | higher | lower
data Line { key mark: Mark, book: Int }

// The favorite, and the strongest like and dislike among the other books.
fn lines_of(label: Label, best: Trait) -> List<Line> {
  var lines: List<Line> = [Line { mark: :favorite, book: best.book }]
  if labels.strongest_besides(label.higher, best) is some(found) {
    lines.push(Line { mark: :higher, book: found.book })
  }

  if labels.strongest_besides(label.lower, best) is some(found) {
    lines.push(Line { mark: :lower, book: found.book })
  }

  lines
}

pub view Tag(crop: Crop, best: Trait, work: sawyer, layout: Scene) {
  live room = F64(crop.names.size) * layout.frame.slot - 3.0
  live fit = fitting.fit_of_tag(@room)
  live lines = lines_of(crop.label, best)
  live titles = fitting.on_tag(work.table.column_names, @lines.map(line => line.book), @fit)

  <ul
    class="tag"
    class.narrow={@fit.style == :narrow}
    aria-hidden="true"
    style.left="{(layout.frame.edge(crop.basket.start) + layout.frame.edge(crop.basket.end())) / 2.0}px"
    style.top="{layout.rim() + 30.0}px"
    style.max-width="{@room}px"
  >
    for i, line in @lines {
      <li class={line.mark.name} class.shortened={@titles[i].is_shortened}>
        <span>{@titles[i].text}</span>
      </li>
    }
  </ul>
}
