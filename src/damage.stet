// What can be wrong with a store's files.
import ./catalog { Span, TubeName }

// These stop a command, whichever pages it needs.
pub type Damaged =
  | in_journal
  | in_catalog
  | in_stamp
  | no_catalog
  | unstamped_pages
  | unlisted_pages
  | old_journal
  | mixed_files
  | replaced

pub Damaged is Shown {
  fn text(self) -> Text {
    match self {
      :in_journal => "the store's journal is damaged"
      :in_catalog => "the store's catalog is damaged"
      :in_stamp => "the store's stamp is damaged"
      :no_catalog => "the store's catalog is missing"
      :unstamped_pages => "the store's pages file is missing, or doesn't end with a stamp"
      :unlisted_pages => "the store has pages that its catalog doesn't list"
      :old_journal => "the store's journal is older than its catalog"
      :mixed_files => "the store's files aren't all from the same copy of it"
      :replaced =>
        "the store's files were replaced while it was being changed, so nothing is stored"
    }
  }
}

// These stop only a command that needs them. Each is reported on a line of its own.
pub data DamagedPages { pages: List<DamagedPage> }

pub data DamagedPage { tube: TubeName, span: Span }

pub DamagedPage is Shown {
  fn text(self) -> Text {
    place = "tube {@tube}, positions {@span.positions()}"
    "page {@span.extent.number} of the store is damaged: {place}"
  }
}
