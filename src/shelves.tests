// Data folders that earlier builds saved, less their padding. Each is named for what its build
// didn't have yet, and they're listed from the oldest. `scenes.with_saved_shelf` serves one.

// This build took addresses with keys, and only saw conflicts within one second. On 1 March 2026:
// - ann got "A" from https://data.gov.tw/old?api_key=K at 10:00:00.
// - ann got "A" from the budget at 10:00:00, and bo got "B" at 10:00:20.
//
// The blob of "B" is damaged: blobs/7a5d9197… is a hex dump of the other blob, which is that of
// "A". A test of mending relies on that.
pub const before_key_check = embed "shelves/before_key_check/"

// This build had no `/changes`. Its captures are those of `fill_shelf`, in change_list.tests.
pub const before_changes = embed "shelves/before_changes/"

// This build had no `/rename`. It ran in a scene, so its passwords work in one. At
// https://data.gov.tw/a.csv, in March 2026:
// - ann got "A" on the 1st, and uploaded it first, under the idempotency key "first".
// - bo got "A" on the 2nd, and "B" on the 9th.
// - cy, a moderator, discounted bo's capture of the 2nd and restored it.
pub const before_rename = embed "shelves/before_rename/"

// This build dropped every fragment, and took times back to the year 0. There, ann got:
// - "A" from https://t.tw/#/d?id=1 on 1 March 2026, under the idempotency key "first".
// - "B" from https://data.gov.tw/a.csv at 0115-03-09T10:00:00+08:00.
// - "c" from the budget at 1970-01-01T00:00:00Z, "b" at 1969-12-31T23:59:59.999Z, and "a" at
//   0000-01-01T00:00:00Z.
pub const before_fragments = embed "shelves/before_fragments/"
