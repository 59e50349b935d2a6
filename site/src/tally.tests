import test_tabs { css, open_blank_tab, wait }
import ./testing/picture { canvas }
import ./testing/player { open_game, total }
import ./testing/saves { store_game }

with test_tabs

test "all twenty digits and all three buttons fit on any screen" {
  tab = open_game(square: 64)
  for (width, height) in [(320, 560), (390, 760), (568, 320), (768, 1024), (1366, 768)] {
    tab.resize(width, height)
    wait(100ms)
    expect tab.bounding_box(css("footer")).height <= 96.0
    for part in ["main", "footer", ".total", "#square", ".book-button", "header"] {
      expect not tab.overflows_horizontally(css(part))
    }
  }
}

// test/footer.mjs does this with enlarged text too.
test "on a narrow phone, the picture keeps its size and place as the grains split" {
  set_time_limit(120s)
  tab = open_blank_tab()
  tab.add_touch_screen()
  tab.resize(320, 568)
  store_game(tab, 57)
  tab.visit("/")
  tab.set_frame_rate(10)
  picture = tab.bounding_box(canvas())
  tab.press("down")
  for _ in 0..25 {
    wait(100ms)
    expect tab.bounding_box(canvas()) == picture
  }

  expect total(tab) == "288,230,376,151,711,743" and not tab.overflows_horizontally(css("footer"))
  buttons = tab.bounding_boxes(css("footer button"))
  expect buttons.size == 3
    and buttons.all(it => it.x + it.width <= 320.0 and it.y + it.height <= 568.0)
}
