//! Helpers that the tests share. No one file of tests uses them all.
#![allow(dead_code)]

use practice::{band, Recording};
use std::sync::LazyLock;
use stet_encore::{stet, Jump, Route, Tune, TunePlanFailure, Wish};

/// The frames in a second of the bands' recordings.
pub const SECOND: usize = 44_100;

pub static DEMO: LazyLock<Recording> = LazyLock::new(band::demo);
pub static DEMO_TUNE: LazyLock<Tune> = LazyLock::new(|| DEMO.analyze().unwrap());

/// A wish with no settings.
pub fn seconds(length: usize, tolerance: usize) -> Wish {
    Wish::with_defaults(length * SECOND, tolerance * SECOND)
}

/// The jumps that are found at the default limit on difference.
pub fn usual_jumps(tune: &Tune) -> Vec<Jump> {
    tune.jumps(seconds(0, 0).max_difference).unwrap()
}

/// Plans a wish whose settings are good, and returns the route or else the nearest length.
pub fn route_or_nearest(tune: &Tune, wish: &Wish) -> Result<Route, usize> {
    tune.plan(wish).map_err(|error| match error {
        stet::Error::Failed(TunePlanFailure::OutOfReach(out)) => out.nearest,
        other => panic!("{other} for {wish:?}"),
    })
}

/// The same as `route_or_nearest`, but it also sees that the nearest length can be had.
pub fn plan(tune: &Tune, wish: &Wish) -> Result<Route, usize> {
    route_or_nearest(tune, wish).inspect_err(|&nearest| {
        let again = Wish { frames: nearest, tolerance: 0, ..wish.clone() };
        assert_eq!(route_or_nearest(tune, &again).map(length), Ok(nearest));
    })
}

pub fn length(route: Route) -> usize {
    route.frames().unwrap()
}

/// The beats that each of a route's jumps leaves and lands on.
pub fn taken(route: &Route) -> Vec<(usize, usize)> {
    route.list_jumps().unwrap().iter().map(|jump| (jump.from, jump.to)).collect()
}

/// Renders a route through the demo, and returns the bits of each sample.
pub fn play_demo(route: &Route) -> Vec<u32> {
    let mut output = Vec::new();
    let collect = |buffer: &[f32]| {
        output.extend(bits(buffer));
        Ok(())
    };
    DEMO.play(route, collect).unwrap();
    output
}

pub fn bits(samples: &[f32]) -> Vec<u32> {
    samples.iter().map(|sample| sample.to_bits()).collect()
}

/// Does the work for each seed, and returns the results in no particular order.
pub fn on_four_threads<Seed, Outcome: Send>(
    seeds: impl Iterator<Item = Seed> + Clone + Sync,
    work: fn(Seed) -> Outcome,
) -> Vec<Outcome> {
    let quarter = |skip| seeds.clone().skip(skip).step_by(4).map(work).collect::<Vec<_>>();
    std::thread::scope(|scope| {
        let parts = [0, 1, 2, 3].map(|skip| scope.spawn(move || quarter(skip)));
        parts.into_iter().flat_map(|part| part.join().unwrap()).collect()
    })
}

pub struct Dice(pub u64);

impl Dice {
    pub fn below(&mut self, limit: usize) -> usize {
        self.0 = self.0.wrapping_mul(6_364_136_223_846_793_005).wrapping_add(1);
        (self.0 >> 33) as usize % limit
    }
}
