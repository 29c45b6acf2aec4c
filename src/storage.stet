// Which of a file's statements are *stored*, that is, have a row in memory once it's been read.
//
// The statements that are in doubt are always at hand while the file is read. The others fit the
// sizes, so they're only needed for a search or a note on plurals. Any that were dropped and then
// turn out to be needed are read again.
import ./agreement { Clearance }
import ./names { Names }
import ./statement { Measure }

// What a file is read for.
pub type Purpose =
  | checking              // finding contradictions, which often needs no search
  | relating(from: Text)  // a range from the measure with this name, which searches just its group
  | settling              // ranking statements, which takes all of them

// Whether it pays to store statements before anything is known about the file.
pub fn Purpose.stores_from_the_start(self) -> Bool { self != :checking }

// The statements that have to be stored.
pub type Need = nothing | group_of(Measure) | everything

// What a purpose needs, now that the whole file has been read.
pub fn Purpose.need(self, known: Names, clearance: Clearance, has_plural_pairs: Bool) -> Need {
  // Any statement could be the one that compares a plural with its singular.
  if has_plural_pairs { return :everything }

  match self {
    :checking => if clearance.suspects.is_empty() { :nothing } else { :everything }
    :relating(name) => if known.find(name) is some(from) { :group_of(from) } else { :everything }
    :settling => :everything
  }
}
