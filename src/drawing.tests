// What's written on a drawing has to be inside it. These measure the page, so they run in Chromium.
import test_tabs { BrowserTab, css }
import server/scenarios
import ../share/sketches { mesh }
import ../share/system { Design, System }
import ./main { play }
import ./testing/clients { drafted, invited, opened, signed_in }

with scenarios, test_tabs

// Returns the lines of text that stick out of the drawing.
fn cut_off(tab: BrowserTab) -> List<Text> {
  (frame, lines) = (tab.bounding_box(css(".drawing")), css(".drawing text"))
  (texts, boxes) = (tab.texts(lines), tab.bounding_boxes(lines))
  expect texts.size == boxes.size
  var found = List<Text>()
  for i, box in boxes {
    fits_across = frame.x <= box.x and box.x + box.width <= frame.x + frame.width
    fits_down = frame.y <= box.y and box.y + box.height <= frame.y + frame.height
    if not (fits_across and fits_down) { found.push(texts[i]) }
  }

  found
}

test "a long name at each end of a full row is whole, before and after submitting" {
  var system = mesh(10, 1)
  system.junctions[0].name = "ELECTROCHLORINATION UNIT"
  system.junctions[9].name = "HYDRODESULPHURISATION"
  play(() => {
    id = opened(signed_in("admin"), Design { title: "Row", system })
    tab = invited("ann").open_tab("/exercises/{id}")
    expect cut_off(tab) == []
    tab.click("Submit plan")
    expect tab.is_visible("Not safe to start work") and cut_off(tab) == []
    expect tab.texts(css(".drawing :is(.kind-source, .kind-pump) .name"))
      == ["ELECTROCHLORINATION", "UNIT", "HYDRODESULPHURISATION"]
  })
}

// Those that are called widest are so in DejaVu Sans Bold.
table Letter   | text: Str {
  narrow       | "r"
  small        | "n"
  digit        | "0"
  capital      | "E"
  ampersand    | "&"
  widest_ascii | "W"
  widest_latin | "Ǆ"
  cyrillic     | "Щ"
  chinese      | "漢"
  emoji        | "🔧"
  widest       | "ᙱ"
}

type NameLength = Int where 1 <= it <= 24
type TagLength = Int where 1 <= it <= 6
type MeshRow = Int where 0 <= it < 3
type Width = Int where 2 <= it <= 10

// In a mesh's three rows, the names go above, beside and below their junctions.
type Writing =
  | name(row: MeshRow, letter: Letter, length: NameLength, has_space: Bool)
  | tag(letter: Letter, length: TagLength)
  | stuck_open

fn write(edit system: System, column: Int, writing: Writing) {
  width = system.junctions.size / 3
  upright = system.valves.find_where(it => it.from == column and it.to == column + width) else never
  match writing {
    :name(row, letter, length, has_space) => {
      word = letter.text.repeat(if has_space { min(length, 22) } else { length })
      system.junctions[row * width + column].name = if has_space { "{word} x" } else { word }
    }
    :tag(letter, length) => system.valves[upright].tag = letter.text.repeat(length)
    :stuck_open => system.valves[upright].is_stuck_open = true
  }
}

fn expect_whole_everywhere(width: Int, left: Writing, right: Writing) {
  var system = mesh(width, 3)
  write(edit system, 0, left)
  write(edit system, width - 1, right)
  play(() => {
    admin = signed_in("admin")
    id = drafted(admin, Design { title: "Edges", system })
    tab = admin.open_tab("/exercises/{id}")
    expect cut_off(tab) == []
    tab.resize(390, 800)
    expect cut_off(tab) == []
    tab.click("Edit")
    expect tab.is_visible(css(".canvas")) and cut_off(tab) == []
    tab.resize(1280, 800)
    expect cut_off(tab) == []
  })
}

test "whatever is written at a system's edges is whole, on any screen and in the editor" (
  width: Width,
  left: Writing,
  right: Writing,
) {
  set_time_limit(5m)
  expect_whole_everywhere(width, left, right)
}

test "so are the widest names, tags and remarks" {
  set_time_limit(5m)
  (left, right): (Writing, Writing) = each(
    (:tag(:widest_ascii, 6), :stuck_open),
    (:name(0, :widest_ascii, 24, false), :name(1, :widest_latin, 24, false)),
    (:name(2, :widest, 24, true), :name(2, :ampersand, 24, false)),
  )

  expect_whole_everywhere(10, left, right)
}
