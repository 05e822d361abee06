// The replies to batches, which are kept so that a retry gets the first one.
//
// The store would keep each in one row, of several MB for a full batch. But a walk of a disk table
// can copy the row that follows its range, even from another table, and a batch walks the contacts
// for every shopper. So no row on disk may be large, and a reply is kept in parts.
import error
import sha256
import server/store

// The store remembers a key for this long.
pub const retry_period = 24h

// A reply is kept for this much longer, so that a last retry finds it.
const margin = 1h
const max_part_size = 16_384

// A hash of a sender's name and their idempotency key, which may be too long for a table.
pub type ReplyId = [u8; 32]

pub fn id_of(sender: Str, idempotency_key: Str) -> ReplyId {
  sha256.sha256("{sender.size}:{sender}{idempotency_key}")
}

pub type PartKey = (ReplyId, Int)
pub data Part { bytes: List<u8>, expires: Moment } where bytes.size <= max_part_size
pub data PartIndexes { expires: store.Due }

// The first part stands for the whole reply.
pub PartIndexes is store.Indexes<PartKey, Part> {
  fn add_keys(edit self, key: PartKey, part: Part) {
    if key.1 == 0 { @expires.add(part.expires) }
  }
}

pub type Replies { parts: store.Table<PartKey, Part, store.OnDisk, PartIndexes> = store.Table() }
pub Replies is store.Tables

pub fn Replies.new() -> Replies { Replies {} }

pub spec fn Replies.is_owed(self, id: ReplyId, now: Moment) -> Bool {
  @parts.row((id, 0)) is some(first) and now < first.expires - margin
}

// Whether there's a reply that a retry may still ask for.
pub fn Replies.owes(self, id: ReplyId, now: Moment) -> Bool {
  claim result == @is_owed(id, now)

  @parts.read((id, 0), first => now < first.expires - margin) else false
}

pub fn key_reused() -> error.Error {
  error.conflict("That key was used less than a day ago.", code: "key_reused")
}

// Replaces an earlier reply once its day is over, since its key may then be used again.
pub fn Replies.keep(edit self, id: ReplyId, body: Str, now: Moment) {
  claim @changes_only(old self, id, now)
  claim fails == (old self).is_owed(id, now)

  // The store lets this through if it forgot the key, and the clock was then set back.
  if @owes(id, now) { fail key_reused() }

  @remove(id, now)
  expires = now + retry_period + margin
  for index, bytes in body.bytes.chunks(max_part_size) {
    @parts.insert((id, index), Part { bytes: copy bytes, expires })
  }
}

pub fn Replies.get(self, id: ReplyId) -> Text? {
  var body = List<u8>()
  for row in @parts.all().under(id) { body.append(row.value().bytes) }
  if body.is_empty() { return none }
  body.into_text() else panic("a reply's parts make up its text")
}

// A reply that's still owed stays.
pub fn Replies.remove(edit self, id: ReplyId, now: Moment) {
  claim @changes_only(old self, id, now)

  if @owes(id, now) { return }
  for (_, index) in @parts.keys_in(:under(id)) { @parts.remove((id, index)) }
}

// Only this reply has changed, and only if it wasn't owed. Any new part has its full time to go.
spec fn Replies.changes_only(self, before: Replies, id: ReplyId, now: Moment) -> Bool {
  every key: PartKey {
    identical(@parts.row(key), before.parts.row(key))
      or (key.0 == id
        and not before.is_owed(id, now)
        and if @parts.row(key) is some(part) {
          part.expires == now + retry_period + margin
        } else {
          true
        })
  }
}

// No reply that was still owed has had a part added, changed or removed.
pub fn Replies.preserves(self, before: Replies, now: Moment) -> Bool {
  @parts.all_changes(before.parts, ((id, _), _, _) => not before.owes(id, now))
}

// Each part that was saved will be owed for a whole day. Rule 9 promises that, so this says 24h
// and not `retry_period`. A shorter period then breaks the rule, instead of weakening it too.
pub fn Replies.saves_for_a_day(self, before: Replies, now: Moment) -> Bool {
  @parts.all_new_values(
    before.parts,
    part => part.expires,
    expires => expires >= now + 24h + margin,
  )
}

pub fn Replies.expiries(self) -> store.Times<PartKey> { @parts.times(it => it.expires) }
