import ../franchise/checks { Check }
import ./report { Report }

pub fn failing(checks: [Check]) -> Report { Report { failed: Set.of(checks) } }
