// What's written on a drawing has to be inside it. These measure the page, so they run in Chromium.
import test_tabs { BrowserTab, css }
import server/scenarios
import ../share/sketches { mesh }
import ../share/system { Design }
import ./account { joined, signed_in }
import ./authoring { opened }
import ./main { play }

with scenarios, test_tabs

// Returns the lines of text that stick out of the drawing.
fn cut_off(tab: BrowserTab) -> List<Text> {
  (frame, lines) = (tab.bounding_box(css(".drawing")), css(".drawing text"))
  (texts, boxes) = (tab.texts(lines), tab.bounding_boxes(lines))
  expect texts.size == boxes.size
  var found = List<Text>()
  for i, box in boxes {
    fits_across = frame.x <= box.x and box.x + box.width <= frame.x + frame.width
    fits_down = frame.y <= box.y and box.y + box.height <= frame.y + frame.height
    if not (fits_across and fits_down) { found.push(texts[i]) }
  }

  found
}

test "a long name at each end of a full row is whole, before and after submitting" {
  var system = mesh(10, 1)
  system.junctions[0].name = "ELECTROCHLORINATION UNIT"
  system.junctions[9].name = "HYDRODESULPHURISATION"
  play(() => {
    id = opened(signed_in("admin"), Design { title: "Row", system })
    tab = joined("ann").open_tab("/exercises/{id}")
    expect cut_off(tab) == []
    tab.click("Submit plan")
    expect tab.is_visible("Not safe to start work") and cut_off(tab) == []
    expect tab.texts(css(".drawing :is(.kind-source, .kind-pump) .name"))
      == ["ELECTROCHLORINATION", "UNIT", "HYDRODESULPHURISATION"]
  })
}
