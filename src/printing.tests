import ./bookmark { Bookmark }
import ./gist { Gist }
import ./helpers { add }
import ./piece { Piece }

// Returns the fixes to a printed flash once the later pieces have come. If the first so many of
// those had left any fixes, they were all ticked then.
pub fn fixes_after(printed: [Text], later: [Piece], ticked_after: Size = 0) -> List<Fix> {
  flash = add(1, printed)
  var entry = Entry { mark: Bookmark.new(Story.assemble([flash]), 1) }
  for owed in Printing.new("MAIN", entry, Story.assemble([flash] + later[..ticked_after])).fixes {
    entry.ticks[owed.change.index] = Gist.new(owed)
  }

  Printing.new("MAIN", entry, Story.assemble([flash] + later)).fixes
}
