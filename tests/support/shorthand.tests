// Short names for what most tests spell out.

pub const inf = F64.infinity()

pub fn zeros(steps: Size) -> List<[F64; 1]> { List.filled(steps, [0.0]) }
