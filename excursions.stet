// Turns noisy readings into the episodes that they spent outside a limit.

pub module

part limits
