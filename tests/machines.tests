// The machines, costs and responses that several files of tests share.

import deadband { Costs, Machine }

pub const oven = Machine { target: 200.0, step: 1.0 }
pub const oven_costs = Costs { adjustment: 5.0, off_target: 1.0 }

// Its measurements are also its errors, and are counted in steps.
pub const oven_at_zero = Machine { ..oven, target: 0.0 }

// Its steps are decimals, which round in floats.
pub const lathe = Machine { target: 10.0, step: 0.01 }
pub const coarse_lathe = Machine { ..lathe, step: 0.1 }
pub const lathe_costs = Costs { adjustment: 5.0, off_target: 4.0, distance: 0.05 }

// Its steps are halves, which don't round.
pub const press = Machine { target: 10.0, step: 0.5 }
pub const press_costs = Costs { adjustment: 2.0, off_target: 1.0 }

pub const two_late: List<F64> = [0.0, 0.0]
