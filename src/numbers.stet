// The lower of the two middle values, if their count is even.
pub fn median(values: [Int]) -> Int? { values.sorted().get((values.size - 1).floor_div(2)) }

pub fn is_near(value: Int, other: Int?, most: Int) -> Bool {
  other is some(known) and (value - known).abs() <= most
}

// How far apart two amounts are in proportion, whichever is the larger. 0.1 is about a tenth.
pub fn log_ratio(a: Int, b: Int) -> F64 { (F64(a) / F64(b)).ln().abs() }

expect median([]) is none
expect median([9, 1, 4]) == 4
expect median([9, 1, 4, 2]) == 2
