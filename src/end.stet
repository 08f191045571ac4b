// An end of anything that's double-ended. A ring's front is at its canal's FROM end.
pub type End = front | back
