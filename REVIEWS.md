# Reviews

## 2027-01-09, at 7b896c8

**Tried,** in the built site in Chromium: three whole expeditions, and starting, pausing and finishing
trials; the four skies in the scenes of the ticket's cases 1 to 4; 20 or so window sizes, by mouse and
by touch; double clicks and taps; two tabs; the Back button; full, blocked and cut-short storage; a lost
network; a dialog during the reveal; forced colors; and 1,000 earlier expeditions, which pool in 0.9 s.
A throwaway test made 240 full-size scenes, each under all four skies. None panicked, showed a sky or a
glint that its station lacks, crossed its tags' lines, scored off the gauge, or moved a saturation by
over 2 points when dimmed.

Nothing went wrong with the spec's rules or a score, and no pick was lost. The three bugs are small.

### Bugs

1. **Start over doesn't erase damaged trials, so the next player is told that theirs were lost.**
   - Input: finish an expedition, and make a pick in a trial. Cut the last 30 characters off "trials"
     in localStorage, and reload. Press "Start over" and "Erase my picks". Reload, and play 15 scenes.
   - Right: a report with no warning. The dialog says that it "erases all your picks, your trials and
     any earlier expeditions, so that someone else can try", and the new player has had no trial.
   - Seen: the report says "Your saved trials couldn't be read." The old text is still under "trials".
     Without the second reload, there's no warning.
2. **After damaged progress, "See your field report" opens an old trial.**
   - Input: finish an expedition, press "Test the sky", pick, and go on to its scene 2. Cut the last 30
     characters off "logbook", and reload. Play the new expedition, and press "See your field report".
   - Right: the field report, as the button says, with "Resume, 1 of 16 picked" on the sky's card.
   - Seen: "Trial of the sky", at "Scene 2 of 16". The report is behind its "Back to report".
3. **In the canyon and on the black cloth, the picture's description doesn't follow the chosen sky.**
   - Input: in scene 10 or 13 of seed 2027, pick Stone 4, and press each of the four skies.
   - Right: a description of the chosen sky. README.md says that it follows that sky, with no exception,
     and by then the page has named the sky, so there's no cue left to hide.
   - Seen: under all four, the canvas's label is "A heap of stones under a sun and a sky that you can't
     see". In scene 5 it does follow. These two stations have 6 of an expedition's 15 scenes.

### For the owner to decide

- **Eight picks can still look like two.** README.md says that close scores overlap and get no count.
  At 390 by 800, a result's row of 0, 37, 38, 39, 40, 41, 42, 43 shows two pebbles and no count. In a
  row of 100, 100, 100, 58, 59, 60, 60, 61, the five near 60 show as one pebble marked "×2", so the row
  reads as five picks. Only gray and the decoy have fixed scores, so other picks are more often close
  than tied.
- **Trials can also find a lean that isn't there.** README.md warns only that one can miss a loss. In a
  simulation of its formula, 1 blind guesser's trial in 30 says "You lean on". So about 1 guesser in 8
  who tests all four cues gets "Your trials show that you lean on", against 1 in 16 for an expedition.
- **"Set out again" doesn't ask, and can't be undone.** The report, and a trial that's paused at 15 of
  16, are then out of reach for 15 more scenes. Their picks are kept.
- **A short outage is reported twice.** After "Try again" has loaded a scene, the one after it also says
  "The scene couldn't be loaded", though the network is back.
- Another sky was dimmed 88 times in 720, or 1 in 8. README.md says about 1 in 12.

## 2027-01-09, a second look, at b3a48bf

The code hasn't changed since the review above, so its findings stand, and aren't repeated here.

**Tried,** in the built site in Chromium:
- 400 random reports, with earlier expeditions, ties, and finished and paused trials. Every headline,
  mark, station's average, cost and trial's margin matched a separate model of the rules.
- Three whole trials in a row, after 30 quick pauses and resumes. Workers and memory didn't pile up.
- Wasm that's cut short, mistyped, replaced by a login page or turned off; a subfolder; plain HTTP; a
  frozen tab; storage that fills and is then freed; and a crash of the browser's graphics process.
- A held Enter, taps outside a dialog, and double clicks on a dialog's button over a stone. None made a
  stray pick or erased anything.
- Windows as small as at 400% zoom, larger text, an Arabic locale, reduced motion, and printing.

A throwaway test also compared all twelve stones' scores and colors in 120 full-size scenes.

### Bug

1. **After the browser's graphics restart, this scene and the next are black, and a blind pick counts.**
   - Input: open scene 5 of seed 2027, wait a few seconds, and restart the graphics process with the
     DevTools command `Browser.crashGpuProcess`. That stands in for a driver's reset, or a phone taking
     back graphics memory. Click where Stone 4 was, and after the reveal press "Next scene".
   - Right: the heap comes back once the browser has restored the canvas, or the page says that it can't
     show it. The spec has the player view the heap and then pick, and a pick can't be taken back.
   - Seen: the canvas is restored, but is still black a minute later, beside "Which stone is truly
     gray?". There's no message and no "Try again". The click is saved as the scene's one pick, and only
     then does the picture return. Scene 6 opens black too. A reload brings the picture back. It's the
     same with an accelerated canvas and a software one. It wasn't tried on a real phone.

### For the owner to decide

- **A more colored stone can score nearer gray than a paler one.** As README.md says, a score counts only
  the way along the line from the decoy to gray, and 6 of the 12 stones are tinted off that line. In
  scene 1 of seed 2027, Stone 8 is 23% saturated in white light and scores 81%, while Stone 4 is 17% and
  scores 68%. In 49 of 120 scenes, the palest wrong stone misses by at least 15 points more than a more
  saturated one. The report calls that "farther from true gray", and nothing on the page explains it.
- **"Unknown sky" can be worked out in scenes 12 and 15.** Every station has the same three skies, and
  each reveal names one. So a player who notices knows the third, at the two stations that hide it.
- **With larger text, a phone scrolls sideways.** At 390 by 800 with the browser's text at 24 px, the
  row of stations runs 36 px off the screen, and a trial's "Back to report" is cut off. At 360 by 740, a
  trial already overflows at 20 px.
