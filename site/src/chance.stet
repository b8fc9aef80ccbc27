// What luck may do to a survey. These figures are advice, and aren't part of the price.

// The usual 95% margin of error, in percentage points, for an answer that splits people evenly.
pub fn margin_of_error(responses: Int) -> F64 { 1.96 * 50.0 / F64(responses).sqrt() }

expect margin_of_error(1000).to_fixed(1) == "3.1"
