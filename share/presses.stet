// If a call got no answer, the page takes the same call for another try of it for 23 hours, and the
// server doesn't run it again. That's wrong once the first has been undone, as a fix is when it's
// withdrawn. So such a mutation takes a Press, which only serves to make each press's call differ.
pub type Press = Int

pub fn new() -> Press { Random.below(1 << 50) }
