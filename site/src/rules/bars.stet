// Lays out the chart of unexplained weight. Every bar has the same scale, and a negative one goes
// to the left of the zero line.

// The grams at the chart's two edges.
pub data Scale { low: Int, high: Int } where low <= 0 and high > 0

// These are percentages of the chart's width.
pub data Bar { left: F64, width: F64 }

pub fn scale_for(grams: [Int]) -> Scale {
  Scale { low: min(grams.min() else 0, 0), high: max(grams.max() else 1, 1) }
}

pub fn Scale.bar(self, grams: Int) -> Bar {
  span = F64(@high - @low)
  Bar { left: F64(min(grams, 0) - @low) * 100.0 / span, width: F64(grams.abs()) * 100.0 / span }
}

expect scale_for([300, -100]).bar(300) == Bar { left: 25.0, width: 75.0 }
expect scale_for([300, -100]).bar(-100) == Bar { left: 0.0, width: 25.0 }
expect scale_for([0]).bar(0) == Bar { left: 0.0, width: 0.0 }
