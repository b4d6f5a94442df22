// Archives that were already sent.

pub const golden_line: [u8] = embed "../../golden/line.DT1"

// Optimized builds made these of that line, one in each format.
pub const strata1_archive: [u8] = embed "../../golden/strata1.strata"
pub const strata2_archive: [u8] = embed "../../golden/strata2_spoiled.strata"
pub const strata3_archive: [u8] = embed "../../golden/strata3_stretches.strata"
