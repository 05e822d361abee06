// The replies to batches, which are kept so that a retry gets the first one.
//
// The store would keep each in one row, of several MB for a full batch. But a walk of a disk table
// can copy the row that follows its range, even from another table, and a batch walks the contacts
// for every shopper. So no row on disk may be large, and a reply is kept in parts.
import sha256
import server/store

// This outlasts the day for which the store remembers a key, so that a last retry finds its reply.
const lifetime = 25h
const max_part_size = 16_384

// A hash of a sender's name and their idempotency key, which may be too long for a table.
pub type ReplyId = [u8; 32]

pub fn id_of(sender: Str, idempotency_key: Str) -> ReplyId {
  sha256.sha256("{sender.size}:{sender}{idempotency_key}")
}

pub type PartKey = (ReplyId, Int)
pub data Part { bytes: List<u8>, expires: Moment } where bytes.size <= max_part_size
pub data PartIndexes { expires: store.Due }

// The first part stands for the whole reply.
pub PartIndexes is store.Indexes<PartKey, Part> {
  fn add_keys(edit self, key: PartKey, part: Part) {
    if key.1 == 0 { @expires.add(part.expires) }
  }
}

pub type Replies { parts: store.Table<PartKey, Part, store.OnDisk, PartIndexes> = store.Table() }
pub Replies is store.Tables

pub fn Replies.new() -> Replies { Replies {} }

// Replaces any earlier reply, since a key may be used again after a day.
pub fn Replies.keep(edit self, id: ReplyId, body: Str, now: Moment) {
  @remove(id)
  for index, bytes in body.bytes.chunks(max_part_size) {
    @parts.insert((id, index), Part { bytes: copy bytes, expires: now + lifetime })
  }
}

pub fn Replies.get(self, id: ReplyId) -> Text? {
  var body = List<u8>()
  for row in @parts.all().under(id) { body.append(row.value().bytes) }
  if body.is_empty() { return none }
  body.into_text() else panic("a reply's parts make up its text")
}

pub fn Replies.remove(edit self, id: ReplyId) { _ = @parts.remove_range(:under(id)) }

pub fn Replies.expiries(self) -> store.Times<PartKey> { @parts.times(it => it.expires) }
