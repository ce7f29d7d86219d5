// What a pick says about the player's eyes.

pub table Verdict | title: Str            | meaning: Str {
  gray            | "That's the gray one" | "You saw straight through the light, to the paint."
  decoy           | "That's the decoy"    | "Its paint cancels the light, so it was gray only on your screen."
  backward        | "The wrong way"       | "Gray paint takes on the light's color, and your stone had the opposite one."
  short           | "Not far enough"      | "The light was more strongly colored than you allowed for."
  beyond          | "Too far"             | "You blamed the light for some color that was really in the stone."
}

pub table judge(is_gray: Bool, is_decoy: Bool, correction: i16) -> Verdict {
  true | _    | _            => :gray
  _    | true | _            => :decoy
  _    | _    | 0..=100      => :short
  _    | _    | 101..=32_767 => :beyond
  _    | _    | _            => :backward
}

expect [-1, 0, 99, 101].map(it => judge(false, false, i16(it)))
  == [:backward, :short, :short, :beyond]
