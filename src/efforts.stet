// How long the planner's stages may look for a better plan. Work is counted in samples looked at,
// roughly, since a limit on that gives a pool the same plan every time, and a time limit wouldn't.
//
// Changing any figure here, or any line that adds to an effort, changes where a stage stops, and so
// changes plans. The figures are estimates, and none has to be exact for a plan to be safe.

// ## What a stage may spend

// The search gets one whole pass through the pool, so that it can reach a division at all, and then
// this much to go back on its choices.
const for_backtracking = 1_000_000

// That's enough to try every division of this many samples, as efforts.tests checks.
pub const max_exhaustive_size = 10

pub fn for_search(pool_size: Size) -> Int { pool_size * (pool_size + 1) / 2 + for_backtracking }

// Packing gets this each time that it balances or displaces. A small pool gets about what the
// search had. A larger one has more samples to move, and each move takes longer, so it gets more.
pub fn for_packing_step(pool_size: Size) -> Int { 1_000_000 + 2000 * pool_size }

// Balancing has stalled if this much of its effort brings no gain. It then gives up a sample, while
// there's still effort left to balance the rest.
pub fn for_stalling(effort: Int) -> Int { effort / 8 }

// ## What packing is charged, beyond the samples that it looks at

// Going through a set of samples has a fixed cost, and one for each word of 64 bits.
pub fn per_set(pool_size: Size) -> Int { 16 + pool_size / 64 }

// Trying an exchange draws three random numbers, and toggles up to two chains and back.
pub const per_exchange_try = 6

// Forcing a sample into a lane makes several short lists, each of which costs about what a set
// does.
pub fn per_displacement(pool_size: Size) -> Int { 4 * per_set(pool_size) }

// Filling a lane costs something even if it looks at no sample, and each displacement fills them
// all.
pub const per_fill = 4
