// Work on a design's whole set of files, which for the largest takes about 2 s and 160 MB. Reading
// all of the largest workshop's bath orders takes about 3 s more.
import error
import server/http { Request }
import server/slots

// For each route that calls `compute` or `in_turn`. No request may come near its CPU limit, since
// one that crosses it after its work, while its reply is written, gets 500. `slow` doesn't prevent
// that.
pub const limits = http.Options { cpu: 20s }

// Runs `work` in its turn. A request that's waiting still holds the files that it has read.
pub inline fn compute<R: Copy + Owned>(
  request: Request,
  work: pure fn() -> R fails error.Error,
) -> R {
  in_turn(() => request.compute(work))
}

// Taking turns bounds the memory that's used, and keeps slots for other accounts.
pub inline fn in_turn<R: Copy + Owned>(work: fn() -> R fails error.Error) -> R {
  slots.run_when_free("heavy", () => 8, 20s, max_per_tenant: 4, work)
    else fail error.new(429, "too many checks are waiting, so try again soon", code: "too_many")
}
