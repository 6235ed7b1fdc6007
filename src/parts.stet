// Shares a row's parts out among its icons.
import ./amounts { Amount }

// How much of an icon belongs to a part. A series' first part is 0.
pub data Piece { part: Size, amount: Amount }

// What's left of a row's numbers: `part` has had `used` taken from it, and those after it nothing.
pub type Supply { numbers: [Amount], part: Size = 0, used: Amount = 0 }

pub fn Supply.new(numbers: [Amount]) -> Supply { Supply { numbers } }

// Returns the pieces of the next icon, which stands for `amount`. A row with no parts gives none.
pub fn Supply.next_pieces(edit self, amount: Amount) -> List<Piece> {
  var pieces = List<Piece>(), wanted = amount
  while wanted > 0 and @part < @numbers.size {
    taken = min(@numbers[@part] - @used, wanted)
    if taken > 0 { pieces.push(Piece { part: @part, amount: taken }) }
    wanted -= taken
    @used += taken
    if @used == @numbers[@part] {
      @part += 1
      @used = 0
    }
  }

  pieces
}
