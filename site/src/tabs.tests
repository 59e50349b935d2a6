// Three tabs do things at random, and are compared with a plain model of the rules for the save.
import random
import test_tabs { BrowserTab, css, wait }
import ./testing/player { make_frames_cheap, open_game, sweep }
import ./testing/saves { saved_throws, stored_rice }

with test_tabs

// Games are numbered in the order that they're begun.
data Played { game: Int, throws: Int }

data Model { tabs: List<Played>, saved: Played, games_begun: Int = 0 }

type Step = throw | reload | take_grain | start_over | lose_save

fn Model.hear(edit self, tab: Int) {
  if @saved.game > @tabs[tab].game { @tabs[tab] = @saved }
}

fn Model.step(edit self, tab: Int, step: Step) {
  is_earlier = @tabs[tab].game < @saved.game
  match step {
    :throw | :take_grain if is_earlier => @tabs[tab] = @saved
    :throw => {
      @tabs[tab].throws += 1
      if @tabs[tab].game > @saved.game or @tabs[tab].throws > @saved.throws { @saved = @tabs[tab] }
    }
    :reload => @tabs[tab] = @saved
    :take_grain | :start_over => {
      @games_begun += 1
      @saved = Played { game: @games_begun, throws: 0 }
      @tabs[tab] = @saved
    }
    :lose_save => @saved = Played { game: 0, throws: 0 }
  }
}

fn perform(tab: BrowserTab, step: Step) {
  match step {
    :throw => tab.press("down")
    :reload => tab.reload()
    :take_grain => tab.click("Take the grain")
    :start_over => sweep(tab)
    :lose_save => tab.store(:local, "progress", none)
  }

  wait(if step == :throw { 2500ms } else { 500ms })
}

const steps: List<Step> = [:throw, :throw, :throw, :take_grain, :start_over, :reload, :lose_save]

test "whatever tabs do or miss, the save is the farthest that the newest game has got" {
  set_time_limit(240s)
  var rng = random.new(each(1..=4))

  // Each tab has a browser of its own, so that the test decides which saves it hears of.
  var tabs = List<BrowserTab>()
  for browser in ["a", "b", "c"] {
    tab = open_game(square: 65, met: [1], browser: browser)
    make_frames_cheap(tab)
    tabs.push(tab)
  }

  finished = Played { game: 0, throws: 64 }
  var model = Model { tabs: List.filled(3, finished), saved: finished }
  for _ in 0..24 {
    (actor, step) = (rng.below(3), steps[rng.below(steps.size)])
    if step == :take_grain and model.tabs[actor].throws < 64 { continue }
    if step == :start_over and tabs[actor].is_disabled("Start over") { continue }
    perform(tabs[actor], step)
    model.step(actor, step)
    text = stored_rice(tabs[actor])
    expect (step, saved_throws(tabs[actor])) == (step, model.saved.throws)
    for i, tab in tabs {
      if stored_rice(tab) != text {
        is_heard = rng.chance(0.4)
        tab.store(:local, "progress", text, is_heard: is_heard)
        if is_heard { model.hear(i) }
      }

      expect (step, tab.count(css(".filled"))) == (step, min(model.tabs[i].throws + 1, 64))
    }
  }
}
