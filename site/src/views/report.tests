// The report on an expedition, then a trial's result, and then the report once there are trials.
import test_tabs { BrowserTab, css }
import ../testing/counting { count_row }
import ../testing/playing { open_report, open_with, open_with_trials, saved_trials }
import ../testing/samples {
  after_one, at_last_scene, book_after, book_with, clear_with, clear_without, eight, ground_with,
  ground_without, mixed_scores, mixed_twice, play_trial, steady,
}
import ../trial_log { TrialLog }

with test_tabs

// None of these headlines has a line about chance.
fn expect_finding(tab: BrowserTab, headline: Str, marked: List<Text>) {
  expect tab.texts(css("h2")) == [headline] and tab.texts(css(".marked h3")) == marked
  expect tab.count(css(".caveat")) == 0
}

fn expect_too_soon(tab: BrowserTab) {
  expect tab.texts(css("h2")) == ["Too soon to tell which cue you lean on"]
  expect tab.texts(css("h2 + .caveat"))
    == ["Losing the ground cost you most, but that could be chance. A trial will help to tell."]
  expect tab.count(css(".marked")) == 0
}

test "the report gives each station's average, and what each cue's loss cost" {
  tab = open_with(book_with(mixed_scores))
  expect tab.texts(css(".summary"))
    == ["You found 3 of 15 gray stones. On average, your eyes corrected 51% of the light's color."]
  expect tab.texts(css(".station strong")) == ["88%", "93%", "41%", "41%", "-7%"]

  // On foot, the picks were 0, 40 and 61 points from gray, against 0, 0 and 36 at camp.
  expect tab.texts(css(".lessons strong"))
    == ["Lost 22 points", "Lost 25 points", "No change", "Lost 48 points"]
  expect tab.attribute(css(".station:nth-child(5) .bar"), "style") == "left: 21.5%; right: 75%;"
  expect count_row(tab, 1) == [60, 100, 100]
  last_pebble = css(".trail li:last-child .swatch:last-child")
  expect tab.attribute(last_pebble, "style") == "background-color: rgb(14, 120, 150);"
  expect tab.count(css("[role=switch]")) == 0
  tab.resize(360, 800)
  expect not tab.overflows_horizontally(css("html"))
}

test "a loss and a gain of one point are worded so, and each station lists its cues" {
  tab = open_with(book_with(steady([100, 99, 100, 100, 100])))
  expect tab.texts(css(".lessons strong"))
    == ["Lost 1 point", "Gained 1 point", "No change", "No change"]
  expect_finding(tab, "You didn't lean on any one cue", [])
  expect tab.texts(css(".station small")) == [
    "equipment, highlights, sky, ground",
    "highlights, sky, ground",
    "sky, ground",
    "ground",
    "only the stones",
  ]
}

test "coming back from too far to gray is a gain, though the average falls" {
  tab = open_with(book_with(List.filled(3, i16(140)) + List.filled(12, i16(100))))
  expect tab.texts(css(".station strong"))[..2] == ["140%", "100%"]
  expect tab.texts(css(".lessons strong"))[0] == "Gained 40 points"
  expect tab.count(css(".marked")) == 0
}

test "a loss that's lost in the scatter isn't reported as a finding" {
  tab = open_with(book_with(mixed_scores))
  expect_too_soon(tab)
  expect tab.has_text(css("footer"), "Scattered picks need a bigger loss to count.")
}

test "when all four cues tie, all are named and marked" {
  tab = open_with(book_with(steady([100, 80, 60, 40, 20])))
  expect tab.texts(css(".lessons strong")) == List.filled(4, "Lost 20 points")
  expect_finding(
    tab,
    "You leaned most on the equipment and the highlights and the sky and the ground",
    ["Without the equipment", "Without the highlights", "Without the sky", "Without the ground"],
  )
}

test "an earlier expedition can be pooled with this one" {
  tab = open_with(book_after([List.filled(15, i16(100))], mixed_scores))
  expect every row in 1..=5 { count_row(tab, row).size == 3 }
  tab.click("Include 1 earlier expedition")
  expect tab.has_text(css(".summary"), "found 18 of 30")
  expect every row in 1..=5 { count_row(tab, row).size == 6 }
  expect tab.texts(css(".station strong")) == ["94%", "97%", "71%", "71%", "47%"]
}

test "the same loss is a finding once an earlier expedition bears it out" {
  tab = open_with(mixed_twice())
  costs = tab.texts(css(".lessons strong"))
  tab.click("Include 1 earlier expedition")
  expect tab.texts(css(".lessons strong")) == costs
  expect tab.texts(css("h2")) == ["You leaned most on the ground"]
  expect tab.texts(css(".marked h3")) == ["Without the ground"] and tab.count(css(".caveat")) == 0
  tab.click("Include 1 earlier expedition")
  expect_too_soon(tab)
}

test "including an earlier expedition isn't saved, and doesn't outlast a reload" {
  tab = open_report(TrialLog(), book: mixed_twice())
  saved = tab.stored(:local, "logbook")
  tab.click("Include 1 earlier expedition")
  expect tab.has_text(css(".summary"), "You found 6 of 30 gray stones")
  expect tab.is_checked(css("[role=switch]")) and tab.stored(:local, "logbook") == saved
  tab.reload()
  expect not tab.is_checked(css("[role=switch]"))
  expect tab.has_text(css(".summary"), "You found 3 of 15 gray stones")
}

fn expect_result(tab: BrowserTab, headline: Str, figures: Str) {
  expect tab.texts(css(".eyebrow")) == ["Trial result"]
  expect tab.texts(css("h2")) == [headline] and tab.texts(css(".figures")) == [figures]
}

test "a result has a row with the cue and a row without it, and survives a reload" {
  tab = open_with_trials(after_one(:highlights, clear_with, clear_without))
  if each(false, true) { tab.reload() }
  expect_result(tab, "You lean on the highlights", "Lost 30 points, give or take 11")
  expect tab.texts(css(".summary")) == ["This counts 1 finished trial, with 8 picks on each side."]
  expect tab.texts(css(".station h3")) == ["With the highlights", "Without the highlights"]
  expect tab.texts(css(".station small")) == ["On foot", "Dust flats"]
  expect tab.texts(css(".station strong")) == ["90%", "60%"]
  expect count_row(tab, 1).size == 8 and count_row(tab, 2).size == 8
  expect tab.texts(css("main button")) == ["Test it again", "Back to report"]
  tab.click("Back to report")
  expect tab.is_visible("Field report")
}

test "a second trial is counted with the first" {
  var log = after_one(:ground, ground_with, ground_without)
  play_trial(edit log, :ground, ground_with, ground_without)
  tab = open_with_trials(log)
  expect_result(tab, "You lean on the ground", "Lost 20 points, give or take 14")
  expect tab.texts(css(".summary"))
    == ["This counts 2 finished trials, with 16 picks on each side."]
  expect count_row(tab, 1).size == 16 and count_row(tab, 2).size == 16
}

// What a cue's card says of its trials.
fn on_card(tab: BrowserTab, cue: Cue) -> List<Text> {
  tab.texts(css(".lessons li:nth-child({Int(cue) + 1}) .tested p"))
}

test "a cue that a trial bears out takes the headline, and the expedition's figures stay" {
  tab = open_report(after_one(:highlights, clear_with, clear_without))
  expect tab.texts(css("h2")) == ["Your trials show that you lean on the highlights"]
  expect tab.texts(css(".marked h3")) == ["Without the highlights"]
    and tab.count(css(".caveat")) == 0
  expect on_card(tab, :highlights)
    == ["From 1 trial", "You lean on the highlights", "Lost 30 points, give or take 11"]
  expect tab.count(css(".tested")) == 1

  expect tab.texts(css(".summary"))
    == ["You found 3 of 15 gray stones. On average, your eyes corrected 51% of the light's color."]
  expect tab.texts(css(".station strong")) == ["88%", "93%", "41%", "41%", "-7%"]
  expect tab.texts(css(".lessons strong"))
    == ["Lost 22 points", "Lost 25 points", "No change", "Lost 48 points"]

  tab.click("See the result")
  expect_result(tab, "You lean on the highlights", "Lost 30 points, give or take 11")
}

test "a trial that's too soon to tell leaves the headline alone, even with a second nearly done" {
  set_time_limit(120s)
  first = after_one(:ground, ground_with, ground_without)
  tab = open_report(at_last_scene(first, :ground, ground_with, ground_without))
  expect tab.texts(css("h2")) == ["Too soon to tell which cue you lean on"]
  expect tab.texts(css(".caveat"))
    == ["Losing the ground cost you most, but that could be chance. A trial will help to tell."]
  too_soon = "Too soon to tell whether you lean on the ground"
  expect on_card(tab, :ground) == ["From 1 trial", too_soon, "Lost 20 points, give or take 21"]
  expect tab.count(css(".marked")) == 0

  // Its result can't start a second unfinished trial.
  tab.click("See the result")
  expect_result(tab, too_soon, "Lost 20 points, give or take 21")
  tab.click("Resume, 15 of 16 picked")
  expect tab.has_text(css(".eyebrow"), "Scene 16 of 16") and saved_trials(tab).trials.size == 2
}

test "several cues are named in the cards' order, with or without earlier expeditions" {
  var log = after_one(:ground, ground_with, ground_without)
  play_trial(edit log, :highlights, clear_with, clear_without)
  play_trial(edit log, :sky, eight(85), eight(71))
  play_trial(edit log, :ground, ground_with, ground_without)
  tab = open_report(log, book: mixed_twice())
  if each(false, true) { tab.click("Include 1 earlier expedition") }
  expect tab.texts(css("h2")) == ["Your trials show that you lean on the highlights and the ground"]
  expect tab.texts(css(".marked h3")) == ["Without the highlights", "Without the ground"]
  expect on_card(tab, :ground)
    == ["From 2 trials", "You lean on the ground", "Lost 20 points, give or take 14"]
  expect on_card(tab, :sky)
    == ["From 1 trial", "No sign that you lean on the sky", "Lost 14 points, give or take 0"]
}

test "the expeditions' own finding gives way to another cue's trial only if that shows a lean" {
  (without_it, headline, marked) = each(
    (eight(71), "You leaned most on the ground", "Without the ground"),
    (eight(70), "Your trials show that you lean on the sky", "Without the sky"),
  )
  tab = open_report(after_one(:sky, eight(85), without_it), book: mixed_twice())
  tab.click("Include 1 earlier expedition")

  // They're still included after a look at the result.
  tab.click("See the result")
  tab.click("Back to report")
  expect tab.texts(css("h2")) == [headline] and tab.texts(css(".marked h3")) == [marked]
}

const missing_the_ground = List.filled(12, i16(90)) + List.filled(3, i16(50))

test "a cue keeps the headline until its trial is finished" {
  log = each(TrialLog(), at_last_scene(TrialLog(), :ground, eight(85), eight(71)))
  tab = open_report(log, book: book_with(missing_the_ground))
  expect tab.is_visible("Resume, 15 of 16 picked") == not log.trials.is_empty()
  expect_finding(tab, "You leaned most on the ground", ["Without the ground"])
}

test "a finished trial that doesn't bear its cue out overrules the expedition, but not its cost" {
  (log, verdict) = each(
    (after_one(:ground, eight(85), eight(71)), "No sign that you lean on the ground"),
    (
      after_one(:ground, ground_with, ground_without),
      "Too soon to tell whether you lean on the ground",
    ),
  )

  // Starting to test it again changes nothing.
  var stored = log
  if each(false, true) { play_trial(edit stored, :ground, [100], [0]) }
  tab = open_report(stored, book: book_with(missing_the_ground))
  expect_finding(tab, "Your trials haven't confirmed that you lean on the ground", [])
  expect on_card(tab, :ground)[1] == verdict
  expect tab.texts(css(".lessons strong"))[3] == "Lost 40 points"
}

test "cues that tie leave the headline one at a time, as their trials finish" {
  scores = List.filled(6, i16(100)) + List.filled(6, i16(70)) + List.filled(3, i16(40))
  (count, headline, marked): (Int, Text, List<Text>) = each(
    (
      0,
      "You leaned most on the highlights and the ground",
      ["Without the highlights", "Without the ground"],
    ),
    (1, "You leaned most on the highlights", ["Without the highlights"]),
    (2, "Your trials haven't confirmed that you lean on the highlights and the ground", []),
    (3, "Your trials show that you lean on the sky", ["Without the sky"]),
  )

  var log = TrialLog()
  if count >= 1 { play_trial(edit log, :ground, eight(85), eight(71)) }
  if count >= 2 { play_trial(edit log, :highlights, eight(85), eight(71)) }
  if count >= 3 { play_trial(edit log, :sky, eight(85), eight(70)) }
  expect_finding(open_report(log, book: book_with(scores)), headline, marked)
}

test "the cue that cost next most doesn't take an overruled one's place" {
  scores = List.filled(6, i16(100)) + List.filled(6, i16(70)) + List.filled(3, i16(30))
  tab = open_report(after_one(:ground, eight(85), eight(71)), book: book_with(scores))
  expect_finding(tab, "Your trials haven't confirmed that you lean on the ground", [])
}

test "an expedition that's too soon to tell isn't overruled until an earlier one bears it out" {
  tab = open_report(after_one(:ground, eight(85), eight(71)), book: mixed_twice())
  expect tab.texts(css("h2")) == ["Too soon to tell which cue you lean on"]
  expect tab.texts(css(".caveat"))
    == ["Losing the ground cost you most, but that could be chance. A trial will help to tell."]
  tab.click("Include 1 earlier expedition")
  expect_finding(tab, "Your trials haven't confirmed that you lean on the ground", [])
}

test "on a phone, the result and the report open at their headlines, and don't scroll sideways" {
  var log = after_one(:ground, ground_with, ground_without)
  for cue in Cue.all { play_trial(edit log, cue, clear_with, clear_without) }
  play_trial(edit log, :ground, clear_with[..5], clear_without[..5])
  tab = open_report(log)
  (width, height) = each((390, 800), (640, 360), (320, 568))
  tab.resize(width, height)
  for button in [css(".lessons li:last-child button", text: "See the result"), "Back to report"] {
    tab.click(button)
    headline = tab.bounding_box(css("h2"))
    expect 0.0 <= headline.y and headline.y + headline.height <= F64(height)
    expect not tab.overflows_horizontally(css("html"))
  }
}
