// Prints an SVG picture of a desktop, its overview, and that overview as a preview is selected and
// as windows close, open and change.
import markup
import overview { Extent, Layout, Options, Rect, Update, Window, arrange }

// What a shell already knows about its windows. Each one's id is its position in `desktop`.
data OpenWindow { title: Str, app: App, frame: Rect }

table App  | color: Str {
  browser  | "#7aa2f7"
  terminal | "#9ece6a"
  mail     | "#e0af68"
  clock    | "#f7768e"
}

const desktop = [
  OpenWindow { title: "Train times", app: :browser, frame: Rect(60, 40, 1200, 760) },
  OpenWindow { title: "Recipes", app: :browser, frame: Rect(500, 100, 1100, 700) },
  OpenWindow { title: "Inbox", app: :mail, frame: Rect(900, 380, 960, 660) },
  OpenWindow { title: "Build", app: :terminal, frame: Rect(100, 520, 720, 480) },
  OpenWindow { title: "Logs", app: :terminal, frame: Rect(420, 580, 720, 480) },
  OpenWindow { title: "Timer", app: :clock, frame: Rect(1680, 60, 180, 120) },
  OpenWindow { title: "Save draft?", app: :mail, frame: Rect(1150, 560, 460, 260) },
]

// How many pixels the selected preview grows by. A shell would count up to this over a few frames.
const swell = 30

fn window_of(id: Size) -> Window {
  OpenWindow { title, app, frame } = desktop[id]
  Window { id, frame, caption: Extent(20 * title.char_count(), 40), group: Int(app) }
}

fn main() {
  // The last one is a dialog, which only opens once the overview is up.
  dialog = desktop.size - 1
  windows = List.filled_by(dialog, id => window_of(id))

  // The area is the screen, less a margin.
  layout = arrange(windows, Rect(40, 40, 1840, 1000), Options { trim_captions_to: 240 })

  // Choose where the selection goes before its window is gone.
  selected = 4
  next = layout.neighbor(selected, :right) else layout.neighbor(selected, :left)
  closed = layout.without(selected)
  opened = closed.with_opened(window_of(dialog))
  resized = Window { ..window_of(3), frame: Rect(100, 520, 1100, 480) }
  changed = opened.layout.with_changed(resized)
  panels = [
    panel(0, "The desktop", desktop[..dialog].map(open => box(open.frame, open.app, false))),
    panel(1, "Its overview", draw(layout, none)),
    panel(2, "{desktop[selected].title} is selected, and swells", draw(layout, selected)),
    panel(3, "After {desktop[selected].title} is closed", draw(closed, next)),
    panel(4, "After a dialog opens{afresh_note(opened)}", draw(opened.layout, next)),
    panel(
      5,
      "After {desktop[resized.id].title} is widened{afresh_note(changed)}",
      draw(changed.layout, next),
    ),
  ]

  picture: Html = """
    <svg xmlns="http://www.w3.org/2000/svg" viewBox="0 0 1920 7200" width="640" font-family="monospace">{panels[..]}</svg>
    """

  Console.print(picture.text())
}

fn afresh_note(update: Update) -> Str {
  if update.is_afresh { ", arranged afresh" } else { "" }
}

fn draw(layout: Layout, selected: Int?) -> List<Html> {
  enlarged = if selected is some(id) { layout.enlarged(id, swell) } else { none }
  layout.previews.map(ordinary => {
    preview = if enlarged is some(large) and large.window.id == ordinary.window.id {
      large
    } else {
      ordinary
    }

    open = desktop[preview.window.id]
    caption = preview.caption
    shapes: Html = """
      {box(preview.frame, open.app, selected == preview.window.id)}
      <text x="{caption.x}" y="{caption.y + 30}" font-size="33" fill="white">{open.title}</text>
      """

    shapes
  })
}

fn box(rect: Rect, app: App, is_selected: Bool) -> Html {
  outline = if is_selected { "white" } else { "#16161e" }
  """
    <rect x="{rect.x}" y="{rect.y}" width="{rect.width}" height="{rect.height}" rx="12"
      fill="{app.color}" stroke="{outline}" stroke-width="8"/>
    """
}

fn panel(number: Int, heading: Str, shapes: [Html]) -> Html {
  """
    <g transform="translate(0 {1200 * number + 120})">
      <text y="-30" font-size="56">{heading}</text>
      <rect width="1920" height="1080" fill="#24283b"/>
      {shapes}
    </g>
    """
}
