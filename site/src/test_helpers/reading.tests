// Reading what lies over the page's picture.
import shading { vec2 }
import test_tabs { BrowserTab, css, role }
import ../rules/hex { Room }
import ../scene/layout { center }
import ../world { World }
import ./tabs { viewport_of }

// The figures in the top bar.
pub fn figures(tab: BrowserTab) -> List<Text> { tab.texts(css("header dd")) }

pub fn sparks(tab: BrowserTab) -> Text { figures(tab)[3] }

// What the marker says, or why a move was refused.
pub fn price_tag(tab: BrowserTab) -> List<Text> { tab.texts(css("#price p")) }

pub fn pin_refusal(tab: BrowserTab) -> List<Text> { tab.texts(css("#pin-refusal p")) }

// The lines and the buttons on the card, at dawn.
pub fn card(tab: BrowserTab) -> List<Text> { tab.texts(css("#dawn :is(h2, p, button)")) }

// The rows of the list of nights, which has to be open.
pub fn listed(tab: BrowserTab) -> List<Text> { tab.texts(css("#nights tbody tr")) }

// The doors that are marked as pinned, which are numbered from 1 here, as they are for the player.
pub fn marked(tab: BrowserTab) -> List<Int> {
  List
    .filled_by(8, k => k + 1)
    .filter(number => tab.count(role(:img, "Door {number} is pinned")) > 0)
}

// The room that each heap is in, going by the label under it.
pub fn heap_rooms(tab: BrowserTab) -> List<Room> {
  (rooms, viewport) = (World(1).colony.maze.rooms(), viewport_of(tab))
  tab.bounding_boxes(css("li[data-access]")).map(box => {
    above = vec2(F32(box.x + box.width / 2.0), F32(box.y) - viewport.scale() * 0.36)
    rooms.first_where(room => (viewport.to_window(center(room)) - above).length() < 2)
      else panic("a label isn't under any room")
  })
}
