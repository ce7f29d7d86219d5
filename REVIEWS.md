# Reviews

## 2027-01-09, at 7b896c8

**Tried,** in the built site in Chromium: three whole expeditions, and starting, pausing and finishing
trials; the four skies in the scenes of the ticket's cases 1 to 4; 20 or so window sizes, by mouse and
by touch; double clicks and taps; two tabs; the Back button; full, blocked and cut-short storage; a lost
network; a dialog during the reveal; forced colors; and 1,000 earlier expeditions, which pool in 0.9 s.
A throwaway test made 240 full-size scenes, each under all four skies. None panicked, showed a sky or a
glint that its station lacks, crossed its tags' lines, scored off the gauge, or moved a saturation by
over 2 points when dimmed.

Nothing went wrong with the spec's rules or a score, and no pick was lost. The three bugs are small.

### Bugs

1. **Start over doesn't erase damaged trials, so the next player is told that theirs were lost.**
   - Input: finish an expedition, and make a pick in a trial. Cut the last 30 characters off "trials"
     in localStorage, and reload. Press "Start over" and "Erase my picks". Reload, and play 15 scenes.
   - Right: a report with no warning. The dialog says that it "erases all your picks, your trials and
     any earlier expeditions, so that someone else can try", and the new player has had no trial.
   - Seen: the report says "Your saved trials couldn't be read." The old text is still under "trials".
     Without the second reload, there's no warning.
2. **After damaged progress, "See your field report" opens an old trial.**
   - Input: finish an expedition, press "Test the sky", pick, and go on to its scene 2. Cut the last 30
     characters off "logbook", and reload. Play the new expedition, and press "See your field report".
   - Right: the field report, as the button says, with "Resume, 1 of 16 picked" on the sky's card.
   - Seen: "Trial of the sky", at "Scene 2 of 16". The report is behind its "Back to report".
3. **In the canyon and on the black cloth, the picture's description doesn't follow the chosen sky.**
   - Input: in scene 10 or 13 of seed 2027, pick Stone 4, and press each of the four skies.
   - Right: a description of the chosen sky. README.md says that it follows that sky, with no exception,
     and by then the page has named the sky, so there's no cue left to hide.
   - Seen: under all four, the canvas's label is "A heap of stones under a sun and a sky that you can't
     see". In scene 5 it does follow. These two stations have 6 of an expedition's 15 scenes.

### For the owner to decide

- **Eight picks can still look like two.** README.md says that close scores overlap and get no count.
  At 390 by 800, a result's row of 0, 37, 38, 39, 40, 41, 42, 43 shows two pebbles and no count. In a
  row of 100, 100, 100, 58, 59, 60, 60, 61, the five near 60 show as one pebble marked "×2", so the row
  reads as five picks. Only gray and the decoy have fixed scores, so other picks are more often close
  than tied.
- **Trials can also find a lean that isn't there.** README.md warns only that one can miss a loss. In a
  simulation of its formula, 1 blind guesser's trial in 30 says "You lean on". So about 1 guesser in 8
  who tests all four cues gets "Your trials show that you lean on", against 1 in 16 for an expedition.
- **"Set out again" doesn't ask, and can't be undone.** The report, and a trial that's paused at 15 of
  16, are then out of reach for 15 more scenes. Their picks are kept.
- **A short outage is reported twice.** After "Try again" has loaded a scene, the one after it also says
  "The scene couldn't be loaded", though the network is back.
- Another sky was dimmed 88 times in 720, or 1 in 8. README.md says about 1 in 12.
