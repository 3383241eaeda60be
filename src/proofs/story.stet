// Lemmas for the claims in story.stet.
part of story

// True if each group has all the pieces with one number, and the groups are in order.
spec fn are_groups(groups: [List<Piece>], pieces: [Piece]) -> Bool {
  (every group in groups {
    group.size > 0
      and (group.size == 1 or group[0] != group[1])
      and every each in group { pieces.has(each) and each.number == group[0].number }
  })
    and (every each in pieces {
      any group in groups { group.has(each) }
    })
    and every j in 0..groups.size {
      every i in 0..j { groups[i][0].number < groups[j][0].number }
    }
}

proof fn chunks_are_groups(pieces: [Piece]) {
  require piece.is_in_order(pieces)
  decreases pieces.size
  claim are_groups(pieces.chunks_by(each => each.number), pieces)

  if pieces.size > 0 {
    groups = pieces.chunks_by(each => each.number)
    end = groups[0].size
    rest = pieces[end..]
    prove groups == [pieces[..end]] + rest.chunks_by(each => each.number)
    prove every each in pieces[..end] { each.number == pieces[0].number }
    prove every each in rest { each.number > pieces[0].number }
    chunks_are_groups(rest)
  }
}

proof fn groups_show_disputes(groups: [List<Piece>], readable: [Piece], pieces: [Piece]) {
  require are_groups(groups, readable)
  require every each in readable { pieces.has(each) and each.action is not :unreadable }
  require every each in pieces { each.action is :unreadable or readable.has(each) }
  claim every group in groups { (group.size > 1) == is_disputed(pieces, group[0].number) }
  claim every number: Number {
    if is_disputed(pieces, number) {
      any group in groups { group[0].number == number }
    }
  }
}

proof fn terms_ignore_arrival(a: [Piece], b: [Piece]) {
  require piece.have_same_pieces(a, b)
  claim every sent: Piece { terms.is_used(a, sent) == terms.is_used(b, sent) }
  claim every notice: Piece {
    every address: Address {
      terms.reaches(a, notice, address) == terms.reaches(b, notice, address)
    }
  }

  prove every number: Int {
    every root: Int {
      terms.follows(a, number, root) == terms.follows(b, number, root)
    }
  } by {
    follows_ignores_arrival(a, b, number, root)
  }
}

proof fn follows_ignores_arrival(a: [Piece], b: [Piece], number: Int, root: Int) {
  require piece.have_same_pieces(a, b)
  decreases max(number, 0)
  claim terms.follows(a, number, root) == terms.follows(b, number, root)

  prove every named in 1..number {
    terms.is_linked(a, number, named) == terms.is_linked(b, number, named)
  }

  prove every named in 1..number {
    terms.follows(a, named, root) == terms.follows(b, named, root)
  } by {
    follows_ignores_arrival(a, b, named, root)
  }
}
