import io

fn main() -> u8 { io.report(2, "strata: there are no commands yet") }
