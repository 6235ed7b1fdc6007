// Shares a row's parts out among its icons.
import ./amounts { Amount }

// How much of an icon belongs to a part. A series' first part is 0.
pub data Piece { part: Size, amount: Amount }

// How much of some pieces belongs to one part.
pub spec fn ink_of(pieces: [Piece], part: Int) -> Int {
  pieces.sum(piece => if piece.part == part { piece.amount } else { 0 })
}

// What's left of a row's numbers: `part` has had `used` taken from it, and those after it nothing.
pub type Supply { pub readonly numbers: [Amount], pub readonly part: Size = 0, used: Amount = 0 }
  claim @part <= @numbers.size and @used <= (@numbers.get(@part) else 0)

// How much of a part has been given out so far.
pub spec fn Supply.given(self, part: Int) -> Int {
  if part < @part { @numbers.get(part) else 0 } else if part == @part { @used } else { 0 }
}

pub spec fn Supply.left(self) -> Int { @numbers[@part..].sum() - @used }

pub fn Supply.new(numbers: [Amount]) -> Supply { Supply { numbers } }

// Returns the pieces of the next icon, which stands for `amount`. A row with no parts gives none.
pub fn Supply.next_pieces(edit self, amount: Amount) -> List<Piece> {
  claim @numbers == old @numbers and @part >= old @part
  claim every part in 0..@numbers.size {
    @given(part) == (old self).given(part) + ink_of(result, part)
  }

  claim result.sum(piece => piece.amount) == min(amount, (old self).left())
  claim @left() == max((old self).left() - amount, 0)
  claim every at, piece in result {
    piece.amount > 0
      and old @part <= piece.part <= @part
      and piece.part < @numbers.size
      and (at == 0 or result[at - 1].part < piece.part)
  }

  var pieces = List<Piece>(), wanted = amount
  while wanted > 0 and @part < @numbers.size {
    invariant pieces.sum(piece => piece.amount) == amount - wanted
    invariant @left() == (old self).left() - (amount - wanted)

    taken = min(@numbers[@part] - @used, wanted)
    if taken > 0 { pieces.push(Piece { part: @part, amount: taken }) }
    wanted -= taken
    @used += taken
    if @used == @numbers[@part] {
      @part += 1
      @used = 0
    }
  }

  pieces
}
