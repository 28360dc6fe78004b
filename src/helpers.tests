import ./sand { Lengths }
import ./times { Time }

pub fn in_seconds(lengths: [Int]) -> Lengths { lengths.map(seconds => Time { seconds }) }
