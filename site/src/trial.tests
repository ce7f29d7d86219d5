import ./station { Station }

test "a trial has eight scenes at the last station with its cue, and eight at the next" (
  seed: u32,
) {
  (cue, titles) = each(
    (Cue.equipment, ["Base camp", "On foot"]),
    (Cue.highlights, ["On foot", "Dust flats"]),
    (Cue.sky, ["Dust flats", "The canyon"]),
    (Cue.ground, ["The canyon", "Black cloth"]),
  )
  trial = Trial(cue, Plan(seed))
  for title in titles {
    numbers =
      List.filled_by(16, i => i + 1).filter(n => trial.outcrop(n - 1).station.title == title)
    expect numbers.size == 8 and numbers.sum() == 68
    expect numbers.map(n => trial.outcrop(n - 1).weather).sorted_by(it => Int(it)) == [
      :red_dust, :red_dust, :blue_dusk, :blue_dusk, :green_haze, :green_haze, :violet_dawn,
      :violet_dawn,
    ]
  }
}
