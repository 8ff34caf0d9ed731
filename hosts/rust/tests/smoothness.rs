//! Checks that a tight tolerance doesn't bring many more splices than it has to.

use practice::band;
use stet_encore::Wish;

const SECOND: usize = 44_100;

#[test]
fn a_length_that_ten_jumps_reach_is_not_reached_by_thirty() {
    let tune = band::play_close_harmony(4, 3).0.analyze().unwrap();
    let route = tune.plan(&Wish::with_defaults(441 * SECOND, SECOND)).unwrap();
    let jumps = route.list_jumps().unwrap().len();
    assert!(jumps <= 13, "{jumps} jumps");
}
