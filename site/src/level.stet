// The five windows of a game, from the fairest to the most treacherous.
import ./slot { Shape }

// The opening slots of a lopsided window all err to the same side of the truth, so splitting the
// difference between them doesn't work.
pub table Level | title: Str             | opening_size: Int | shape: Shape | is_lopsided: Bool {
  trim          | "A quick trim"         | 3                 | :long        | false
  sides         | "Short back and sides" | 2                 | :round       | false
  parting       | "The parting"          | 2                 | :long        | false
  comb_over     | "The comb-over"        | 2                 | :round       | true
  cut_throat    | "The cut-throat"       | 2                 | :long        | true
}

pub table hint(level: Level) -> Str {
  :trim       => "Three slots, three stories, and only one sheet behind them all."
  :sides      => "A round slot can make the sheet look slower than it is, but never faster."
  :parting    => "Long slots steer the eye. Watch how fast the stripes cross, not where they run."
  :comb_over  => "Careful: the truth doesn't have to lie between the two."
  :cut_throat => "These two have agreed on their alibi. Another witness may be worth a point."
}
