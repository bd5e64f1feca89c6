// Every stone that a sitting can begin with at random is fair. This takes a minute or two:
//
//     stet build slow/every_stone.stet -o tmp/every_stone && tmp/every_stone
import ../src/exercise
import ../test/fairness

fn main() -> u8 { fairness.check_stones(exercise.greatest_random_stone) }
