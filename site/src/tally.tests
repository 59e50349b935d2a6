import test_tabs { css, wait }
import ./player { open_game }

with test_tabs

test "all twenty digits and all three buttons fit on any screen" {
  tab = open_game(square: 64)
  for (width, height) in [(320, 560), (390, 760), (568, 320), (768, 1024), (1366, 768)] {
    tab.resize(width, height)
    wait(100ms)
    expect tab.bounding_box(css("footer")).height <= 96.0
    for part in ["main", "footer", ".total", "#square", ".book-button", "header"] {
      expect not tab.overflows_horizontally(css(part))
    }
  }
}
