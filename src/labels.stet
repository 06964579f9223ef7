// The labels that payments are counted by.

// A label's value, such as "upi" or "HDFC". Values are compared exactly as they're spelled.
pub type Value = Text where 1 <= it.size <= 100
