// Reads and saves the journal, the catalog and the stamp. Each is saved whole and atomically, and
// is sealed with a signature and a checksum.
import bytes
import crc
import io
import ./catalog { Catalog }
import ./change { Change }
import ./damage { Damaged }
import ./home { Home }
import ./page { page_bytes }
import ./stamp { Stamp }

pub const journal_name = "journal"

pub fn read_journal(home: Home) -> Change? {
  // A journal that's damaged or can't be read never passes for no journal.
  claim before io.Folder.read(folder, name, _) {
    identical(folder, home.folder) and name == journal_name
  }

  claim if succeeds and result is none { io.Folder.read failed io.Error { reason: :missing, .. } }

  sealed = home.folder.read(journal_name) catch io.Error { reason: :missing, .. } { return none }
  body = unseal(sealed) else fail Damaged.in_journal
  bytes.try_decode<Change>(body) else fail Damaged.in_journal
}

pub fn read_catalog(home: Home) -> Catalog? {
  sealed = home.folder.read(home.catalog_name) catch io.Error { reason: :missing, .. } {
    return none
  }

  body = unseal(sealed) else fail Damaged.in_catalog
  bytes.try_decode<Catalog>(body) else fail Damaged.in_catalog
}

pub fn read_stamp(home: Home) -> Stamp? {
  sealed = home.folder.read(home.stamp_name) catch io.Error { reason: :missing, .. } { return none }
  decode_stamp(sealed) else fail Damaged.in_stamp
}

// Returns none if what follows the last whole page isn't a stamp.
pub fn stamp_at_end(pages: io.File) -> Stamp? {
  size = pages.size()
  rest = size % page_bytes
  decode_stamp(try pages.read_exact(size - rest, rest))
}

pub fn save_journal(home: Home, change: Change) {
  claim if succeeds { is_saved(home, journal_name, bytes.encode(change)) }

  home.folder.save(journal_name, seal(bytes.encode(change)))
}

pub fn save_catalog(home: Home, new: Catalog) {
  claim if succeeds { is_saved(home, home.catalog_name, bytes.encode(new)) }

  home.folder.save(home.catalog_name, seal(bytes.encode(new)))
}

pub fn save_stamp(home: Home, new: Stamp) { home.folder.save(home.stamp_name, encode_stamp(new)) }

// The file has been saved durably, with bytes that read back as `body`.
pub spec fn is_saved(home: Home, file: Str, body: [u8]) -> Bool {
  any io.Folder.save(folder, name, sealed, _, durable) returned _ {
    identical(folder, home.folder) and name == file and durable and unseal(sealed) == body
  }
}

pub fn encode_stamp(new: Stamp) -> List<u8> { seal(bytes.encode(new)) }

fn decode_stamp(sealed: [u8]) -> Stamp? { bytes.try_decode<Stamp>(try unseal(sealed)) }

// The number is the version of the pages' format.
const signature = "thickness 1\n"

fn seal(body: [u8]) -> List<u8> {
  claim unseal(result) == body

  concat([signature, crc.crc32c(0, body).le_bytes(), body])
}

pub fn unseal(sealed: [u8]) -> [u8]? {
  rest = try sealed.strip_prefix(signature)
  checksum = try rest.le32(0)
  if checksum == crc.crc32c(0, rest[4..]) { rest[4..] } else { none }
}
