// The lower of the two middle values, if their count is even.
pub fn median(values: [Int]) -> Int? { values.sorted().get((values.size - 1).floor_div(2)) }

expect median([]) is none
expect median([9, 1, 4]) == 4
expect median([9, 1, 4, 2]) == 2
