//! Helpers for the planner's tests. No one file of tests uses them all.
#![allow(dead_code)]

use stet_encore::{stet, Tune, TunePlanFailure, Wish};

pub const SECOND: usize = 44_100;

pub struct Dice(pub u64);

impl Dice {
    pub fn below(&mut self, limit: usize) -> usize {
        self.0 = self.0.wrapping_mul(6_364_136_223_846_793_005).wrapping_add(1);
        (self.0 >> 33) as usize % limit
    }
}

pub fn length_or_nearest(tune: &Tune, wish: &Wish) -> Result<usize, usize> {
    match tune.plan(wish) {
        Ok(route) => Ok(route.frames().unwrap()),
        Err(stet::Error::Failed(TunePlanFailure::OutOfReach(out))) => Err(out.nearest),
        Err(other) => panic!("{other} for {wish:?}"),
    }
}

/// Returns the route's length, or else the nearest, once it has been had with the same settings.
pub fn plan(tune: &Tune, wish: &Wish) -> Result<usize, usize> {
    length_or_nearest(tune, wish).inspect_err(|&nearest| {
        let again = Wish { frames: nearest, tolerance: 0, ..wish.clone() };
        assert_eq!(length_or_nearest(tune, &again), Ok(nearest));
    })
}
