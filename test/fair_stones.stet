// The first 300 stones are fair. slow/every_stone.stet tries the rest.
import ./fairness

fn main() -> u8 { fairness.check_stones(300) }
