// A stamp tells one state of a store from its earlier ones, and from any other store's. The files
// carry it, so that one from another copy of the store is noticed.
import bytes { Bytes }
import crc
import ./catalog { Catalog }
import ./page { Image }

// These are checksums of every page that has been written, in turn, and of the catalog.
pub data Stamp { history: u64, catalog: u64 }

pub Stamp is Bytes { is_saved = true }

// A store's stamps on either side of one change.
pub data Stamps { before: Stamp, after: Stamp }

// The stamp of a store that doesn't carry one yet.
pub fn first(listed: Catalog) -> Stamp { Stamp { history: 0, catalog: checksum(listed) } }

// `listed` is the catalog once these images have been written.
pub fn Stamp.next(self, images: Map<Size, Image>, listed: Catalog) -> Stamp {
  var history = @history
  for _, image in images { history = crc.crc64(history, image) }
  Stamp { history, catalog: checksum(listed) }
}

pub fn Stamp.is_for(self, listed: Catalog) -> Bool { @catalog == checksum(listed) }

// This doesn't use the catalog's encoding, which would change if a later version added a field.
fn checksum(listed: Catalog) -> u64 {
  var fields = List<u8>()
  for tube, extents in listed.tubes {
    fields.extend("{tube},{extents.size},")
    for extent in extents {
      fields.put_le64(u64(extent.number))
      fields.put_le16(extent.slots)
    }
  }

  for digest in listed.digests { fields.put_le64(digest) }
  crc.crc64(0, fields)
}
